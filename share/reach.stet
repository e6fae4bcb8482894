// What a machine can run.
import ./axes { Feed, Setting, Speed }

pub data Limits { lowest_speed: Speed, top_speed: Speed, top_feed: Feed }
  where lowest_speed <= top_speed

pub fn Limits.reaches(self, setting: Setting) -> Bool {
  @lowest_speed <= setting.speed <= @top_speed and setting.feed <= @top_feed
}

pub data ShownMachine { key id: Text, name: Text, limits: Limits, is_retired: Bool }
