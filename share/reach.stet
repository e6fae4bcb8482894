// What a machine can run.
import ./axes { Feed, Speed }

pub data Limits { lowest_speed: Speed, top_speed: Speed, top_feed: Feed }
  where lowest_speed <= top_speed

pub data ShownMachine { key id: Text, name: Text, limits: Limits, is_retired: Bool }
