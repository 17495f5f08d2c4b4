// What --out saves, and what it refuses to replace.
import file_details
import server/scenarios { CommandResult, read_file, read_file_bytes, run_command, write_file }
import ../main { cross, expect_strokes, plain_pot, refusal, with_tool }
import ../shapes { Shape }

// What --out holds before a run, compared with the design. A position wraps round.
type Likeness = same | changed(at: u8) | without(at: u8) | with_extra(u8) | cut_short(at: u8)

fn Likeness.of(self, design: [u8]) -> List<u8> {
  var bytes = copy design
  match self {
    :same => {}
    :changed(at) => bytes[at % design.size] ^= 1
    :without(at) => _ = bytes.remove(at % design.size)
    :with_extra(byte) => bytes.push(byte)
    :cut_short(at) => bytes.truncate(at % design.size)
  }

  bytes
}

test "the SVG is the same whether it's printed or saved, and timed or counted" with scenarios {
  with_tool(() => {
    printed = run_command("--time 2s", input: cross)
    expect printed.exit_code == 0 and printed.stderr == "" and printed.stdout.starts_with("<svg")
    expect run_command("cross --frames 60 -o cross.svg") == CommandResult {}
    expect read_file("cross.svg") == printed.stdout
    expect run_command("cross -t 1.99s") == printed
  })
}

test "a save in a folder that's missing fails, and names the file" with scenarios {
  with_tool(() => {
    expect run_command("--time 2s -o missing/pot.svg", input: "line 0,0 30,0\n")
      == refusal(3, "\"missing/pot.svg\": no such file or folder")
  })
}

test "a design that's piped in isn't saved over" with scenarios {
  with_tool(() => {
    write_file("pot.txt", plain_pot)
    expect run_command("-t 2s -o pot.txt", input: plain_pot)
      == refusal(2, "--out would overwrite the design")
    expect read_file("pot.txt") == plain_pot
    expect_strokes(plain_pot.lines(), ["lines 4 3 2 1"])
  })
}

test "an exact copy of the design is kept, even by --plan" with scenarios {
  with_tool(() => {
    write_file("pot.txt", plain_pot)
    write_file("copy.txt", plain_pot)
    expect run_command("pot.txt --frames 3 --plan -o copy.txt")
      == refusal(2, "--out would overwrite the design")
    expect read_file("copy.txt") == plain_pot
  })
}

test "a file that differs from the design by a byte is replaced" with scenarios {
  with_tool(() => {
    write_file("old.txt", plain_pot.replace("0,8 0,0", "0,8 0,1"))
    expect run_command("-t 2s -o old.txt", input: plain_pot) == CommandResult {}
    expect read_file("old.txt") == run_command("-t 2s", input: plain_pot).stdout
  })
}

test "a file is kept if it holds exactly the design, however that's read, and is otherwise saved" (
  shape: Shape,
  remark: Text,
  has_byte_order_mark: Bool,
  is_plan: Bool,
  likeness: Likeness,
) with scenarios {
  set_time_limit(120s)
  mark = if has_byte_order_mark { "\u{feff}" } else { "" }
  text = "{mark}{shapes.write(shape, false)}\r\n#{remark.replace("\n", "\n#").replace("\r", "\r#")}"
  options = if is_plan { "-t 2s --plan" } else { "-t 2s" }
  with_tool(() => {
    write_file("design", text)
    printed = run_command("design {options}").stdout
    for (operand, input) in [("design", ""), ("", text), ("-", text)] {
      write_file("out", likeness.of(text))
      done = run_command("{operand} {options} -o out", input)
      if likeness is :same {
        expect done == refusal(2, "--out would overwrite the design")
        expect read_file("out") == text
      } else {
        expect done == CommandResult {} and read_file("out") == printed
      }
    }
  })
}

test "a mistake is still reported if --out holds the same text, and nothing is saved"
    with scenarios {
  with_tool(() => {
    for (bytes, message) in [
      (concat([plain_pot, "line 1,1\n"]), "line 5: a line takes two points: line X,Y X,Y"),
      (List<u8>(), "the design has no pieces"),
      (List.filled(1, u8(0xe9)), "the design isn't UTF-8 text"),
    ] {
      write_file("pot.txt", bytes)
      expect run_command("-t 2s -o pot.txt", input: bytes) == refusal(1, message)
      expect run_command("pot.txt -t 2s -o pot.txt")
        == refusal(2, "--out would overwrite the design")
      expect read_file_bytes("pot.txt") == bytes
    }
  })
}

test "an output that can't be read is still saved" with scenarios {
  with_tool(() => {
    write_file("out", plain_pot)
    scenarios.main_host().edit_disk(disk => {
      with Fs, Disk, FileInfo, FileControl = edit disk { file_details.chmod("out", 0o200) }
    })

    expect run_command("-t 2s -o out", input: plain_pot) == CommandResult {}
    expect read_file("out") == run_command("-t 2s", input: plain_pot).stdout
  })
}
