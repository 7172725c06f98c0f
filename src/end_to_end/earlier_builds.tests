// Databases that earlier builds wrote still open.
import codec
import server/scenarios { CommandResult, run_command, write_file }
import /src/main { with_tool }
import ./helpers { bakery, failure, listed, read_log }

// An earlier build wrote this: a snapshot of cases 1 and 2, and a commit that swaps 2 for 3.
const sample_log = """
  636173656c6f636b206c6f672076310addda7c1ffb4f9a0e67000000000000003df0d4a633000000
  00000000828c7f844617b02481311362c19cf0846c2d766bb1b8a4cd4642616b657279011869c097
  17c19cf0846c2d766bb1b8a4cd444d696c6c0207c097172100000000000000fd48ed48702acf2e81
  311362c16fce02c19cf0846c2d766bb1b8a4cd45436166c3a903198403c02bbb
  """

// Its seal as it was first written, once seals could be broken, and once they had a checksum.
const sample_seals: List<Text> = [
  "82241f685218981fddda7c1ffb4f9a0e",
  "83241f6852245518981fddda7c1ffb4f9a0e00",
  "636173656c6f636b207365616c2076320adab5a5d483241f6852245518981fddda7c1ffb4f9a0e00",
]

fn from_hex(lines: Str) -> List<u8> {
  codec.from_hex(lines.replace("\n", "")) else panic("the samples are in hex")
}

test "a database that an earlier build wrote still opens, with no recovery" with scenarios {
  seal = each(sample_seals)
  with_tool(() => {
    write_file("db/cases.log", from_hex(sample_log))
    write_file("db/cases.seal", from_hex(seal))
    expect listed() == "{bakery}case 3 parcel 900 closed Café\n"
    expect read_log() == from_hex(sample_log)

    // Its seal still shows when the log has lost a commit.
    write_file("db/cases.log", from_hex(sample_log)[..103])
    expect run_command("list db") == failure(3, "cases.log is damaged at byte 103")
  })
}

test "a case from an earlier build can be given a run, which is kept" with scenarios {
  expected = "case 1 parcel 100..120 open Bakery\ncase 3 parcel 900 closed Café\n"
  with_tool(() => {
    write_file("db/cases.log", from_hex(sample_log))
    write_file("db/cases.seal", from_hex(sample_seals[2]))
    _ = run_command("run db", input: "a begin\na change 1 parcel 100..120\na commit")
    expect read_log().starts_with(from_hex(sample_log)) and listed() == expected
    expect run_command("compact db") == CommandResult {} and listed() == expected
  })
}
