// Two days' work in the volume `home`, and the stream that carries the second to `away`.
import server/scenarios { read_file_bytes }
import ./tool { carry }

pub const monday = """
  mkdir docs
  create docs/plan "one\\ntwo\\n"
  create "to do" milk  # a comment
  link docs/plan plan
  symlink latest docs/plan
  """

// Creates the volume `home`, with the snapshot `monday`.
pub fn create_home() {
  _ = carry("init home")
  _ = carry("edit home", monday)
  _ = carry("snapshot home monday")
}

const tuesday = """
  move "to do" swapped
  move docs/plan "to do"
  move swapped docs/plan
  write plan 4 TWO
  remove latest
  """

pub fn add_tuesday() {
  _ = carry("edit home", tuesday)
  _ = carry("snapshot home tuesday")
}

// Leaves `home` at tuesday and `away` at monday, with the stream between them in `stick`.
pub fn prepare_journey() {
  create_home()
  add_tuesday()
  _ = carry("send home monday everything")
  _ = carry("send home tuesday stick --from monday")
  _ = carry("init away")
  _ = carry("receive away everything")
}

pub fn stick() -> List<u8> {
  read_file_bytes("stick") else panic("the journey has been prepared")
}
