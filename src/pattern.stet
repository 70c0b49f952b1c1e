// What a phone hears in one place.

pub type BeaconId = u32

// A strength in dBm. Phones report 0 or 127 for a strength that they couldn't measure.
pub type Dbm = Int where -127 <= it <= -1

pub data Reading { beacon: BeaconId, dbm: Dbm }
