// What `record` follows, when it stops, and what it leaves in the history.
import time
import server/scenarios { main_host, read_file, run_command, start_command, wait, write_file }
import /src/counter { Pid }
import /src/entries { Entry, header }
import /src/main {
  answer, end, line_about, make_zombie, mount_proc, refusal, spawn, start_recorder, stop,
  with_machine,
}

fn saved_entries() -> List<Entry> {
  text = read_file("history") else panic("there's no history")
  expect text.lines()[0] == header
  text.lines()[1..].map(line => Entry.from_line(line) else panic("damaged: {line}"))
}

// Starting

test "the recorder says when it can't start or can't save" with scenarios {
  with_machine(() => {
    expect run_command("record history 400 77") == refusal("there's no process 77")
    expect run_command("record history 0").exit_code == 2
    expect run_command("record history 400 --interval 0s").exit_code == 2

    recording = start_recorder()
    scenarios.set_disk_fault(:full)
    expect recording.wait_for_exit(6s) == 2
    expect recording.stderr().contains("history")
  })
}

test "a recorder with no process to record makes no history" with scenarios {
  with_machine(() => {
    expect run_command("record h 4194303") == refusal("there's no process 4194303")
    expect run_command("list h") == refusal(`"h": no such file or folder`)
  })
}

test "the recorder leaves another file alone" with scenarios {
  with_machine(() => {
    write_file("app.log", "a line\nand part of one")
    expect run_command("record app.log 400") == refusal(`"app.log" isn't a history of processes`)
    expect read_file("app.log") == "a line\nand part of one"
  })
}

test "of two recorders that start at once, one gets the history" with scenarios {
  with_machine(() => {
    both = [start_command("record history 400"), start_command("record history 1")]
    wait(1s)
    expect both.map(one => one.stderr()).sorted()
      == ["", "who-had-that-number: another recorder is writing to history\n"]
    for one in both {
      if one.exit_code() is none { stop(one) }
    }

    expect saved_entries().count(entry => entry.follows is none) == 1
  })
}

test "a recorder removes the part of a line that a crash left" with scenarios {
  with_machine(() => {
    write_file("history", "{header}\n" + "x".repeat(each(0, 1, 4096, 9000)))
    stop(start_recorder())
    expect saved_entries().size == 2
  })
}

// Stopping

test "the recorder follows a tree, and stops soon after its last process" with scenarios {
  with_machine(() => {
    recording = start_recorder()
    spawn(401, 400, "worker")
    spawn(402, 1, "stranger")
    wait(1s)
    end(400)
    wait(10s)
    end(401)
    expect recording.wait_for_exit(2s) is none
    expect recording.wait_for_exit(1s) == 0

    expect saved_entries().flat_map(entry => entry.born.map(born => born.pid)) == [400, 401]
    expect saved_entries().flat_map(entry => entry.gone) == [400, 401]
  })
}

test "a signal ends the recording with a last sample" with scenarios {
  with_machine(() => {
    recording = start_recorder("400 --interval 1h")
    spawn(401, 400, "worker")
    recording.signal(each(:int, :term, :hup))
    expect recording.wait_for_exit(1s) == 0
    expect saved_entries().map(entry => entry.born.size) == [1, 1]
  })
}

test "wherever the recorder is, it runs for just as long as another process in its trees" (
  parents: [u8; 2],
  order: [u8; 3],
  is_root: Bool,
  is_reaped: [Bool; 3],
) with scenarios {
  with_machine(() => {
    own = 4_000_000  // A scene gives its first process this number.
    spawn(401, 400, "worker")
    spawn(402, 400 + Int(parents[0]) % 2, "worker")
    spawn(own, [1, 400, 401, 402][Int(parents[1]) % 4], "recorder")
    recording = start_recorder(if is_root { "400 {own}" } else { "400" })
    expect scenarios.process_with_pid(own) == recording

    for pid in [400, 401, 402].sorted_by(pid => order[pid - 400]) {
      expect recording.wait_for_exit(3s) is none
      if is_reaped[pid - 400] { end(pid) } else { make_zombie(pid) }
    }

    expect recording.wait_for_exit(3s) == 0
  })
}

test "the recorder goes on for an orphan that it finds after a sample with none alive"
    with scenarios {
  with_machine(() => {
    recording = start_recorder()
    make_zombie(400)
    wait(1s)
    spawn(401, 1, "step", session: 400)
    expect recording.wait_for_exit(6s) is none
    line = line_about(401)
    wait(2s)
    end(401)
    expect recording.wait_for_exit(2s) is none
    expect recording.wait_for_exit(1s) == 0
    expect answer(line) == "identified: step"
  })
}

test "the recorder goes on if the sample that was to be its last finds a process" with scenarios {
  with_machine(() => {
    recording = start_recorder("400 --interval 10s")
    make_zombie(400)
    wait(15s)
    spawn(401, 1, "step", session: 400)
    expect recording.wait_for_exit(1m) is none
    stop(recording)
  })
}

type Tenths = Int where 0 <= it <= 15

// One step of a job that relaunches itself. Samples miss the job for `missed`, and may only find
// the step once it has ended.
data Step { missed: Tenths, lasts: Tenths, is_reaped: Bool }

test "the recorder stops 2 s after a job's last step, however the steps are spaced" (
  steps: [Step; 4],
) with scenarios {
  with_machine(() => {
    recording = start_recorder()
    make_zombie(400)
    for at, step in steps {
      wait(100ms * step.missed)
      spawn(401 + at, 1, "step", session: 400)
      wait(300ms * step.lasts)
      expect recording.exit_code() is none
      if step.is_reaped and step.lasts > 0 { end(401 + at) } else { make_zombie(401 + at) }
    }

    expect recording.wait_for_exit(1900ms) is none
    expect recording.wait_for_exit(1s) == 0
  })
}

// Kills, power cuts and failing disks

test "a recording that has ended is safe from a power cut" with scenarios {
  with_machine(() => {
    stop(start_recorder())
    scenarios.power_loss()
    expect saved_entries().size == 2
  })
}

test "a kill or a power cut loses only the last seconds, and recording can go on" with scenarios {
  with_machine(() => {
    recording = start_recorder()
    spawn(401, 400, "mailer")
    wait(3s)
    early = line_about(401)
    wait(9s)
    late = line_about(401)
    if each(true, false) { recording.signal(:kill) } else { scenarios.power_loss() }
    wait(1s)
    expect answer(early) == "identified: mailer" and answer(late) == "uncertain: mailer"

    mount_proc("bbbbbbbb-2")
    spawn(401, 400, "backup")
    again = start_recorder()
    wait(2s)
    stop(again)
    expect answer(early) == "identified: mailer"
    expect run_command("list history 401").stdout.count("/401/") == 2
  })
}

test "a line that a power cut tore is reported, and the earlier ones still answer" with scenarios {
  with_machine(() => {
    recording = start_recorder()
    wait(3s)
    line = line_about(400)
    wait(3s)
    stop(recording)
    var torn = scenarios.read_file_bytes("history") else panic("there's no history")
    torn[torn.size - 10] = 0
    write_file("history", torn)

    stop(start_recorder())
    expect answer(line, is_damaged: true) == "identified: super"
  })
}

test "whatever fails under a recorder, no answer is wrong and the next one starts" with scenarios {
  with_machine(() => {
    var lines = List<Text>()
    simulate(() => {
      recording = start_command("record history 400 --interval 1s")
      for (pid, name) in [(401, "mailer"), (402, "backup")] {
        spawn(pid, 400, name)
        wait(2s)
        lines.push(line_about(pid))
        wait(2s)
        end(pid)
      }

      recording.signal(:term)
      _ = recording.wait_for_exit(1m)
    })

    stop(start_recorder())

    // A power cut can leave zeros in a line and still keep its line break.
    is_torn = scenarios.read_file_bytes("history")?.has(0) == true
    for (line, name) in [(lines[0], "mailer"), (lines[1], "backup")] {
      expect ["identified: {name}", "uncertain: {name}", "unknown"].has(
        answer(line, is_damaged: is_torn)
      )
    }
  })
}

// From a recording to its answers

// Lets the counter go all the way round, and gives the number to a new process.
fn reuse(pid: Pid, name: Str) {
  write_file("/proc/loadavg", "0 0 0 1/5 30000\n")
  wait(3s)
  write_file("/proc/loadavg", "0 0 0 1/5 {pid - 1}\n")
  wait(3s)
  spawn(pid, 400, name)
}

test "each line about a reused number gets the process that had it then" with scenarios {
  with_machine(() => {
    recording = start_recorder()
    wait(2s)
    spawn(401, 400, "mailer")
    wait(2s)
    first = line_about(401)
    end(401)
    wait(2s)
    reuse(401, "backup")
    wait(2s)
    second = line_about(401)
    wait(2s)
    stop(recording)

    expect answer(first) == "identified: mailer" and answer(second) == "identified: backup"
    expect answer(line_about(401)) == "uncertain: backup"
  })
}

test "a line from a time that the clock went back over gets both candidates" with scenarios {
  with_machine(() => {
    recording = start_recorder()
    spawn(401, 400, "mailer")
    wait(4s)
    line = line_about(401)
    wait(2s)
    end(401)
    reuse(401, "backup")
    scenarios.move_clock(-10s)
    wait(10s)
    stop(recording)

    expect answer(line) == "ambiguous: mailer backup"
  })
}

test "a zombie doesn't vouch for the program that it was last seen to run" with scenarios {
  with_machine(() => {
    recording = start_recorder()
    spawn(401, 400, "python3")
    wait(3s)
    write_file("/proc/401/cmdline", "python3\0second.py\0")
    now = time.format_ms(main_host().run_function(() => Clock.now()))
    make_zombie(401)
    wait(1s)
    end(401)
    wait(1s)
    stop(recording)

    noted = run_command("annotate history", input: "{now} pid=401").stdout
    expect noted.contains("401 identified: ")
    expect noted.contains(` probably running python3 "python3 -v", `)

    listed = run_command("list history 401").stdout
    [.., ran, ended] = listed.lines() else panic("it isn't listed")
    expect listed.count("  ran  ") == 1
    expect ran.words().last() is some(last_seen) and last_seen <= now
    expect ended.words().get(2) is some(last_held) and last_held > now
  })
}
