import server/scenarios { CommandResult, run_command, write_file }
import ../main { sheet_header, with_file, with_pack }
import ../samples { art, pack }

const first_row = "a.ans,ok,Dragon,Ann,ACiD,'1996-02-29,\"'-= greets =-\nI ␃ you, \"\"all\"\"\"\n"

pub const exported_pack = sheet_header + first_row + """
  odd.ans,ok,I ␃ ANSI,'007,ACiD,'96-02-29,
  plain.txt,no record,,,,,
  bad.ans,damaged,Dragon,Ann,ACiD,'1996-02-29,
  zero.ans,hidden comments,Dragon,Ann,ACiD,'1996-02-29,
  pad.ans,padded,''Tis,Ann,ACiD,'1996-02-29,
  new.ans,unknown version,,,,,

  """

test "export lists a file of each status" with scenarios {
  with_pack(() => {
    expect run_command("export a.ans odd.ans plain.txt bad.ans zero.ans pad.ans new.ans")
      == CommandResult { exit_code: 1, stdout: exported_pack }
  })
}

test "export exits as show does" with scenarios {
  with_pack(() => {
    for (name, _) in pack() {
      expect run_command("export {name} a.ans").exit_code == run_command("show {name}").exit_code
    }
  })
}

test "export leaves out a file that it can't read, and carries on" with scenarios {
  with_pack(() => {
    expect run_command(each("export a.ans gone.ans", "export gone.ans a.ans")) == CommandResult {
      exit_code: 3,
      stdout: sheet_header + first_row,
      stderr: "sauce: gone.ans: no such file or folder\n",
    }
  })
}

test "export leaves out a file whose name isn't UTF-8" with scenarios {
  name = system.decode_file_name(['b', 0xff])
  with_pack(() => {
    write_file(name, art)
    expect run_command("export {name} a.ans") == CommandResult {
      exit_code: 3,
      stdout: sheet_header + first_row,
      stderr: "sauce: b\\x\{ff}: the name isn't UTF-8, so a sheet can't hold it\n",
    }
  })
}

test "export guards and quotes a name like any other cell" with scenarios {
  with_file(art, () => {
    write_file("1,\r\n2.ans", art)
    expect run_command("export '1,\r\n2.ans'")
      == CommandResult { stdout: "{sheet_header}\"'1,\r\n2.ans\",no record,,,,,\n" }
  })
}
