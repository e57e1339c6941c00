// An export that has begun is finished, or the designer is told that it wasn't, whatever keys or
// signals come meanwhile.
import unix
import server/scenarios { HostProcess, read_file, remove_file, set_disk_fault, wait, write_file }
import ./keys { ctrl_c, down }
import ./machine {
  files_in, last_line, last_words, launch, names_in, press, quit, saved_kinds, screen, while_busy,
  with_doll, with_no_files,
}
import ./sample

const busy_notice = `Not exported: "exports/": it's busy`
const plain_file_notice = `Not exported: "exports": it isn't a folder`

// `k` has a notice of its own, and the paste is more than the terminal library reads at once.
type EarlyKey = job | strip | arrow | depth | escape | paste | pause
type EarlyKeys = List<EarlyKey> where it.size <= 5
type Timeouts = Int where 0 <= it <= 2

fn type_early(program: HostProcess, key: EarlyKey) {
  match key {
    :job => program.type_text("ey")
    :strip => program.type_text("a")
    :arrow => program.type_text(down)
    :depth => program.type_text("k")
    :escape => program.type_text("\x1b")
    :paste => program.type_text("\x1b[200~{"-".repeat(5000)}\x1b[201~")
    :pause => wait(2s)
  }
}

// **Keys during an export**

test "a second y doesn't wipe out the notice that an export failed" with scenarios {
  with_no_files(() => {
    program = launch("jeans.json")
    while_busy(() => {
      program.type_text("ey")
      wait(3s)
      program.type_text("y")
      wait(33s)
    })

    expect last_line(program) == busy_notice
    press(program, down, "q quit")
  })
}

test "a key that's typed with an export does its work, and leaves the notice" with scenarios {
  with_no_files(() => {
    write_file("exports", "")
    program = launch("jeans.json")
    press(program, "a" + down, "At 442,638 mm")
    wait(5s)
    expect last_line(program) == plain_file_notice
  })
}

test "a key's own notice is shown above an export's" with scenarios {
  with_no_files(() => {
    write_file("exports", "")
    program = launch("jeans.json")
    press(program, "ak", "Depth is for")
    expect screen(program).lines()[22..].map(line => Text(line.trim_end()))
      == ["Depth is for other fabrics.", plain_file_notice]
  })
}

test "a q that's typed with an export prints the notice and exits with 1, if it failed"
    with scenarios {
  with_no_files(() => {
    write_file("exports", "")
    failing = launch("jeans.json")
    failing.type_text("eyq")
    expect failing.wait_for_exit(1m) == 1 and last_words(failing).count(plain_file_notice) == 1

    remove_file("exports")
    program = launch("jeans.json")
    program.type_text("eyq")
    expect program.wait_for_exit(1m) == 0 and names_in("exports/job-1").size == 7
    expect not last_words(program).contains("xported")
  })
}

test "whatever is pressed during an export, a failure is told of, and only a later key clears it" (
  drawn: EarlyKeys,
  is_job: Bool,
  timeouts: Timeouts,
) with scenarios {
  set_time_limit(120s)
  keys = [if is_job { EarlyKey.job } else { EarlyKey.strip }] + drawn
  ending = each("", "q", ctrl_c)

  // An export waits 30 s for its turn, so none fails, or the first does, or the first two do.
  time_busy = [20s, 40s, 70s][timeouts]
  with_doll([], () => {
    program = launch()
    while_busy(() => {
      for key in keys { type_early(program, key) }
      program.type_text(ending)
      wait(time_busy - 2s * keys.count(key => key is :pause))
    })

    code = program.wait_for_exit(10s)
    has_failed = names_in("exports").size < keys.count(key => key is :job | :strip)
    expect has_failed == (time_busy > 30s)
    if ending.is_empty() {
      expect screen(program).count(busy_notice) == if has_failed { 1 } else { 0 }
      expect screen(program).count("Exported to") == min(names_in("exports").size, 1)
      expect screen(program).contains("Depth is for")
        == (keys.last_where(key => key is not :pause) == :depth)
      press(program, down, "q quit")
      expect not screen(program).contains("xported") and quit(program) == 0
    } else {
      expect last_words(program).contains(busy_notice) == has_failed
      expect code == if ending == ctrl_c { 130 } else if has_failed { 1 } else { 0 }
    }
  })
}

test "a key clears an export's notice a second after it appeared, whatever came between"
    with scenarios {
  with_doll([], () => {
    if each(false, true) { write_file("exports", "") }
    program = launch()
    for _ in 0..2 {
      program.type_text("a")
      between = each("", down)
      for _ in 0..=20 {
        wait(50ms)
        program.type_text(between)
      }
    }

    (key, code) = each(("q", 0), (ctrl_c, 130))
    program.type_text(key)
    expect program.wait_for_exit(1m) == code and not last_words(program).contains("xported")
  })
}

test "a slow save after an export doesn't make a key that was pressed during it seem late"
    with scenarios {
  with_doll([], () => {
    program = launch()
    while_busy(() => {
      press(program, "c", "1/1 crease")
      set_disk_fault(:slow(2s))
      program.type_text("a")
      wait(3s)
      program.type_text(down)
      wait(2m)
    })

    expect screen(program).contains("At 60,40 mm") and last_line(program) == busy_notice
  })
}

// **Signals during an export**

test "a signal lets the export that's under way finish, and the edits are saved" with scenarios {
  (keys, folder, file_count) = each(("ey", "job-1", 7), ("a", "strip-1", 2))
  with_no_files(() => {
    program = launch("jeans.json")
    while_busy(() => {
      program.type_text("\ts{keys}")
      wait(1s)
      program.signal(each(:term, :hup))
      wait(1s)
    })

    expect program.wait_for_exit(1m) is not none and names_in("exports") == [folder]
    expect names_in("exports/{folder}").size == file_count

    var stronger = sample.new_design()
    stronger.shapes[0].strength = 105
    expect read_file("jeans.json") == stronger.to_json()
  })
}

type Delay = Int where 0 <= it <= 6000

test "whenever a signal comes, each export and edit that was typed before it is carried out" (
  drawn: EarlyKeys,
  delay_ms: Delay,
) with scenarios {
  keys = [each(EarlyKey.job, EarlyKey.strip)] + drawn
  (signal, code) =
    each((unix.SignalKind.term, 143), (unix.SignalKind.hup, 129), (unix.SignalKind.int, 130))
  with_doll([], () => {
    program = launch()
    set_disk_fault(:slow(500ms))
    for key in keys { type_early(program, key) }
    program.type_text("c")
    wait(Duration.from_ms(delay_ms))
    program.signal(signal)
    expect program.wait_for_exit(10m) == code and not last_words(program).contains("xported")

    for number in 1..=keys.count(key => key is :job) { expect files_in("job-{number}") == 4 }
    for number in 1..=keys.count(key => key is :strip) { expect files_in("strip-{number}") == 2 }

    // Three steps down take the cursor off the cloth.
    expect saved_kinds().size == if keys.count(key => key is :arrow) < 3 { 1 } else { 0 }
  })
}

test "an export that fails after a signal is told of, even if the next succeeds" with scenarios {
  with_doll([], () => {
    program = launch()
    while_busy(() => {
      for keys in ["cey", each("", "a", "q")] {
        program.type_text(keys)
        wait(1s)
      }

      program.signal(:term)
      wait(40s)
    })

    expect program.wait_for_exit(1m) == 143 and last_words(program).contains(busy_notice)
    expect files_in("job-1") == 0 and saved_kinds() == [:crease]
  })
}
