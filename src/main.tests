// These tests run the real main on a simulated machine.
import server/scenarios { becomes_true, run_command, start_command }

fn with_program(scene: fn()) { scenarios.run(main, autostart: false, scene) }

test "each line is answered as it arrives" with scenarios {
  with_program(() => {
    process = start_command("7")
    expect becomes_true(1s, () => process.stdout().contains("evening 7\n"))
    process.type_text("ask marta\n")
    expect becomes_true(1s, () => process.stdout().contains("Marta leans on her mop."))
    process.type_text("quit\n")
    expect process.wait_for_exit(1s) == 0
  })
}

test "the end of input is the same as quitting, and nothing is read after that" with scenarios {
  with_program(() => {
    ended = run_command("7", input: "notes")
    expect ended.exit_code == 0 and ended.stdout.ends_with("evening 7 for another day.\n\n")
    expect run_command("7", input: "notes\r\n\nquit\nnotes\n") == ended
  })
}

test "a random evening gives the number that replays it" with scenarios {
  with_program(() => {
    first = run_command("", input: "ask ravi\n")
    number = first.stdout.lines()[0].words().list().last() else panic("there's a title")
    expect run_command(number, input: "ask ravi\n") == first
  })
}

test "an evening has to be a number" with scenarios {
  with_program(() => { expect run_command(each("soup", "-1", "1 2")).exit_code == 2 })
}

test "--clock plays the same evening against the clock, with or without a number" with scenarios {
  with_program(() => {
    first = run_command("--clock", input: "ask ravi\n")
    number = first.stdout.lines()[0].words().list().last() else panic("there's a title")
    expect run_command(each("--clock {number}", "{number} --clock"), input: "ask ravi\n") == first

    untimed = run_command(number, input: "ask ravi\n").stdout.split_text("\n\n").list()
    account = untimed.first_where(part => part.starts_with("Ravi")) else panic("Ravi answers")
    expect first.stdout.contains("{account}\nTime: 10:05 pm (475 minutes left).\n\n")
  })
}
