// The tour that several modules' tests share.
import ./tour { Tour }
import ./tour_file

pub const druk_path_json: [u8] = embed "../examples/druk-path.json"

pub fn druk_path() -> Tour { tour_file.parse(druk_path_json) }
