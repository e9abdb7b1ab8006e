// Whole reports, exactly as the command prints them.
import server/scenarios { CommandResult, run_command, write_file }
import ./main { with_tool }
import ./plans
import ./printed

const example_report: [u8] = embed "../test/example.out"

test "the example that's printed gives its report" with scenarios {
  with_tool(() => {
    expect run_command("-", input: run_command("--example").stdout)
      == CommandResult { stdout: example_report.utf8_lossy() }
  })
}

test "all that's printed about a random system is what the model saw" (seed: u64) with scenarios {
  with_tool(
    () => for offset in 0..5 {
      plan = plans.random_plan(seed +% u64(offset))
      result = run_command("- --from s0", input: plan.text())
      expect result.exit_code == 0 and result.stderr == ""
      printed.check_report(plan, result.stdout)
    }
  )
}

test "the whole report on an unbounded wait" with scenarios {
  text = """
    service web
      work 15ms
      call search timeout 0 retries 1
    service search
      call index timeout 2s
      work unknown
    service index
    service billing
      work 1s

    """

  report = """
    The wait for a request to web is unbounded.
    Up to 2 requests could land on index, the deepest service.

    THE CHAIN RESPONSIBLE
      line  step                 wait  why
         1  service web     unbounded  a step in it may hang
         3    call search   unbounded  no timeout, and search may hang
         4  service search  unbounded  a step in it may hang
         6    work          unbounded  may hang

    WHERE A CALLER GIVES UP FIRST
      line 5: search gives up on index after 2s, but index may hang.

    RETRIES THAT COULD BE CUT OFF
      None.

    EVERY LEVEL
      line  step                 wait  requests  why
         1  service web     unbounded         1  a step in it may hang
         2    work               15ms            as given
         3    call search   unbounded         2  no timeout, and search may hang
         4  service search  unbounded         2  a step in it may hang
         5    call index           2s         2  2s timeout
         6    work          unbounded            may hang
         7  service index      2s cap         2  no steps given, so it may hang; capped by the 2s timeout on line 5

    GOOD TO KNOW
      Only the steps in the file take time. If a service can hang by itself, add "work unknown".
      Requests are counted as if every retry is sent, even after a caller has given up.
      line 3: a timeout or deadline of 0 is read as no limit.
      line 8: this request never gets to billing. To start there, use --from.

    """

  with_tool(() => {
    expect run_command("-", input: text) == CommandResult { stdout: report }
  })
}

test "the whole report on retries that are cut off" with scenarios {
  text = """
    service api deadline 7s
      work 500ms
      call orders retries 2 pause 250ms
    service orders
      call db timeout 1s attempts 3 pause 100ms, 400ms
    service db

    """

  report = """
    A request to api can wait up to 7s.
    Up to 9 requests could land on db, the deepest service.

    THE CHAIN RESPONSIBLE
      line  step              wait  why
         1  service api         7s  500ms + 11s = 11.5s, cut short by its deadline
         3    call orders      11s  3 attempts x 3.5s for orders + 500ms paused
         4  service orders    3.5s  its one step
         5    call db         3.5s  3 attempts x 1s timeout + 500ms paused
         6  service db      1s cap  no steps given, so it may hang; capped by the 1s timeout on line 5

    WHERE A CALLER GIVES UP FIRST
      line 1: api gives up after 7s, but its work could take 11.5s.
      line 5: orders gives up on db after 1s, but db may hang.

    RETRIES THAT COULD BE CUT OFF
      line 3: attempts 2-3 from api to orders could be cut off,
        since the 7s deadline on line 1 can leave 6.5s for a call that could take 11s.
      line 5: all 3 attempts from orders to db could be cut off if a caller above retries,
        since the 7s deadline on line 1 can run out before this call starts.

    EVERY LEVEL
      line  step              wait  requests  why
         1  service api         7s         1  500ms + 11s = 11.5s, cut short by its deadline
         2    work           500ms            as given
         3    call orders      11s         3  3 attempts x 3.5s for orders + 500ms paused
         4  service orders    3.5s         3  its one step
         5    call db         3.5s         9  3 attempts x 1s timeout + 500ms paused
         6  service db      1s cap         9  no steps given, so it may hang; capped by the 1s timeout on line 5

    GOOD TO KNOW
      Only the steps in the file take time. If a service can hang by itself, add "work unknown".
      Requests are counted as if every retry is sent, even after a caller has given up.

    """

  with_tool(() => {
    write_file("calls.txt", text)
    expect run_command("calls.txt") == CommandResult { stdout: report }
  })
}

test "the whole report on pasted spellings, with tabs and CR LF" with scenarios {
  text = """
    service edge:
        call shop timeout: 1s
    service "shop":
        parallel:
            call db:5432 timeout="1m30s", retries=1, pause=500µs  # pasted
            sequence:
                work 1.5s
                call cache timeout: '250ms' attempts: 4 deadline: 1s
    service db:5432
    service cache

    """

  report = """
    A request to shop can wait up to 3m0.0005s.
    Up to 2 requests could land on db:5432, one of the deepest services.
    Up to 4 requests could land on cache, one of the deepest services.

    THE CHAIN RESPONSIBLE
      line  step                  wait  why
         3  service shop     3m0.0005s  its one step
         4    parallel       3m0.0005s  the slowest of its 2 steps
         5    call db:5432   3m0.0005s  2 attempts x 1m30s timeout + 500us paused
         9  service db:5432  1m30s cap  no steps given, so it may hang; capped by the 1m30s timeout on line 5

    WHERE A CALLER GIVES UP FIRST
      line 5: shop gives up on db:5432 after 1m30s, but db:5432 may hang.
      line 8: shop gives up on cache after 250ms, but cache may hang.

    RETRIES THAT COULD BE CUT OFF
      None.

    EVERY LEVEL
      line  step                   wait  requests  why
         3  service shop      3m0.0005s         1  its one step
         4    parallel        3m0.0005s            the slowest of its 2 steps
         5      call db:5432  3m0.0005s         2  2 attempts x 1m30s timeout + 500us paused
         6      sequence           2.5s            1.5s + 1s
         7        work             1.5s            as given
         8        call cache         1s         4  4 attempts x 250ms timeout
         9  service db:5432   1m30s cap         2  no steps given, so it may hang; capped by the 1m30s timeout on line 5
        10  service cache     250ms cap         4  no steps given, so it may hang; capped by the 250ms timeout on line 8

    GOOD TO KNOW
      Only the steps in the file take time. If a service can hang by itself, add "work unknown".
      Requests are counted as if every retry is sent, even after a caller has given up.
      line 1: this request never gets to edge. To start there, use --from.

    """

  with_tool(() => {
    write_file("calls.txt", text.replace("    ", "\t").replace("\n", "\r\n"))
    expect run_command("calls.txt --from shop") == CommandResult { stdout: report }
  })
}
