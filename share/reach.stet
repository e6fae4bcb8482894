// What a machine can run, and whose advice someone has picked.
import ./axes { Feed, Setting, Speed }

pub data Limits { lowest_speed: Speed, top_speed: Speed, top_feed: Feed }
  where lowest_speed <= top_speed

pub fn Limits.reaches(self, setting: Setting) -> Bool {
  @allows_speed(setting.speed) and @allows_feed(setting.feed)
}

pub fn Limits.allows_speed(self, speed: Speed) -> Bool { @lowest_speed <= speed <= @top_speed }
pub fn Limits.allows_feed(self, feed: Feed) -> Bool { feed <= @top_feed }

pub data ShownMachine { key id: Text, name: Text, limits: Limits, is_retired: Bool }

// A machine may be retired or deleted after it's picked. Only one that's in use is a `machine`.
pub type Choice = whole_shop | machine(ShownMachine) | retired(name: Text) | deleted

pub fn Choice.is_gone(self) -> Bool { self is :retired(_) | :deleted }

pub fn Choice.rules_out(self, setting: Setting) -> Bool {
  self is :machine(machine) and not machine.limits.reaches(setting)
}
