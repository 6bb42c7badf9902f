// The example board, for the tests of several modules.
import ./chain { Chain }
import ./description
import ./plan { Job, Request }

const board_file: [u8] = embed "../examples/board.chain"

pub fn board_text() -> Text { board_file.utf8_lossy() }

pub fn board() -> Chain { description.parse(board_text()) }

pub fn reading(device: Str, register: Str) -> Job { Job.new(board(), Request { device, register }) }

pub fn writing(device: Str, register: Str, new_value: Str) -> Job {
  Job.new(board(), Request { device, register, action: :write(new_value) })
}

pub fn words(line: Str) -> List<Text> { line.words().map(word => "{word}") }

pub fn setting(device: Str, register: Str, fields: Str) -> Job {
  Job.new(board(), Request { device, register, action: :set(words(fields)) })
}

pub fn expecting(device: Str, register: Str, values: Str) -> Job {
  Job.new(board(), Request { device, register, action: :expect(words(values)) })
}
