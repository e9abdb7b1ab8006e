// The command's options and exit codes. What it prints is tested in the *_cases.tests files.
import server/scenarios { CommandResult, run_command, write_file }

// The scene's commands run the real main, with the real Go code, on a simulated machine.
pub fn with_tool(scene: fn()) {
  bad = "service a\n\tcall b timeout -1s\nservice b\n"
  scenarios.run(main, autostart: false, files: [("bad", bad)], scene)
}

test "with no file, the user is pointed to the example" with scenarios {
  with_tool(() => {
    result = run_command("")
    expect result.exit_code == 2 and result.stderr.contains("--example for one to start from")
  })
}

test "the request can start at another service" with scenarios {
  with_tool(() => {
    expect run_command("- --from orders", input: example_file).stdout.lines()[..2] == [
      "A request to orders can wait up to 6.22s.",
      "Up to 3 requests could land on postgres, the deepest service.",
    ]

    expect run_command("- --from nobody", input: example_file)
      == CommandResult { exit_code: 2, stderr: "timeout-budget: there's no service named nobody\n" }
  })
}

test "a mistake stops the calculation, and its line is shown" with scenarios {
  with_tool(() => {
    expect run_command("bad") == CommandResult {
      exit_code: 1,
      stderr: "bad:2: timeout can't be negative, and it's -1s\n  2 | call b timeout -1s\n",
    }

    for (input, start) in [
      ("service a\n work 5", "2: bad work: missing unit"),
      ("service a\n call a", "2: circular call"),
      ("service a\n call b timeout 2000000h retries 1\nservice b", "2: overflow"),
      ("service a\n call b attempts 9223372036854775807\n call b\nservice b", "4: overflow"),
      ("", "1: there's no service here"),
    ] {
      result = run_command("-", input: input)
      expect result.exit_code == 1 and result.stdout == ""
      expect result.stderr.starts_with("standard input:{start}")
    }

    latin_1 = concat(["service a\n work 5", [0xb5], "s"])
    expect run_command("-", input: latin_1).stderr.starts_with("standard input:2: this isn't UTF-8")
  })
}

test "a mistake is given with its file's name and its line" with scenarios {
  with_tool(
    () => for (text, start) in [
      (
        "service api\n  call db timeout 2s retries 2 pause 100ms, -200ms\nservice db\n",
        "2: pause can't be negative",
      ),
      ("service api\n  work 20ms\n  call db timeout 30\nservice db\n", "3: bad timeout"),
      (
        "service api\n  call orders timeout 2s\nservice orders\n  call stock timeout 1s\nservice stock\n  call orders timeout 500ms\n",
        "6: circular call",
      ),
      (
        "service api deadline 10s\n  call db timeout 1000000h retries 2\nservice db\n",
        "2: overflow",
      ),
    ] {
      write_file("calls.txt", text)
      result = run_command("calls.txt")
      expect result.exit_code == 1 and result.stdout == ""
      expect result.stderr.starts_with("calls.txt:{start}")
    }
  )
}

test "a --from that isn't in the file ends with 2" with scenarios {
  with_tool(() => {
    write_file("calls.txt", "service api\n  call db timeout 1s\nservice db\n")
    expect run_command("calls.txt --from orders")
      == CommandResult { exit_code: 2, stderr: "timeout-budget: there's no service named orders\n" }
  })
}

test "a file that can't be read ends with 2" with scenarios {
  with_tool(() => {
    expect run_command("x")
      == CommandResult { exit_code: 2, stderr: "timeout-budget: \"x\": no such file or folder\n" }
  })
}

// Each is written straight after an option's name.
const bad_durations: List<Text> = [
  " 0", " 0.1ns", " -1s", "=-0", " 7", " 1d", " none", " 2562048h", "=", "",
]

test "a duration to fit in has to be above 0, whatever is in the file" with scenarios {
  with_tool(
    () => for value in bad_durations {
      result = run_command("bad --fit{value}")
      expect result.exit_code == 2 and result.stdout == "" and result.stderr.contains("--fit")
    }
  )
}

test "--round needs --fit and a duration above 0, whatever is in the file" with scenarios {
  file = each("bad", "-")
  with_tool(() => {
    for options in bad_durations.map(value => "--fit 2s --round{value}") + ["--round 100ms"] {
      result = run_command("{file} {options}", input: example_file)
      expect result.exit_code == 2 and result.stdout == ""
      expect result.stderr.lines()[0].contains("--round")
    }
  })
}
