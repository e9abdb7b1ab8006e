// What the command prints with --fit and --round.
import server/scenarios
import ./fit_cases { expect_fit, gateway }
import ./main { with_tool }

test "--round rounds the timeouts at every level" with scenarios {
  list = [
    "TO FIT IN 1.5s",
    "  line 4: gateway to orders: timeout 3s -> 1.4s, retries 3 -> 0",
    "  line 12: orders to postgres: timeout 2s -> 1.3s, retries 2 -> 0",
  ]
  edits = [("3s retries 3", "1.4s retries 0"), ("2s retries 2", "1.3s retries 0")]
  with_tool(() => expect_fit(gateway, "1.5s --round 100ms", list, edits))
}

test "--round leaves a timeout that wasn't lowered, even if its retries were" with scenarios {
  text = """
    service shop
      call cache timeout 750ms retries 1
      call search timeout 1250ms attempts 6
      call bank timeout 30s
      call mail
    service cache
    service search
    service bank
    service mail
    """

  list = [
    "TO FIT IN 12s",
    "  line 3: shop to search: attempts 6 -> 2",
    "  line 4: shop to bank: timeout 30s -> 3s",
    "  line 5: shop to mail: timeout none -> 3s",
  ]
  edits = [("attempts 6", "attempts 2"), ("30s", "3s"), ("call mail", "call mail timeout 3s")]
  with_tool(() => expect_fit(text, "12s --round 1s", list, edits))
}

test "--round leaves deadlines, and a later cut uses the time that it freed" with scenarios {
  text = """
    service api
      sequence deadline 1250ms
        call users timeout 5s
      call feed timeout 5s
    service users
    service feed
    """

  list = [
    "TO FIT IN 4s",
    "  line 3: api to users: timeout 5s -> 1s",
    "  line 4: api to feed: timeout 5s -> 3s",
  ]
  edits = [("users timeout 5s", "users timeout 1s"), ("feed timeout 5s", "feed timeout 3s")]
  with_tool(() => expect_fit(text, "4s --round 500ms", list, edits))
}

test "--round changes nothing in a system that already fits" with scenarios {
  text = """
    service web
      call api timeout 1s
    service api
      work 15ms
      call db timeout 1234ms retries 1 pause 25ms
    service db
    """

  list = ["TO FIT IN 3s", "  Nothing to change."]
  with_tool(() => expect_fit(text, "3s --round 1s", list, [], from: " --from api"))
}

test "--round never suggests a timeout of 0, which would mean no limit" with scenarios {
  text = "service api\n  call db timeout 5s\nservice db\n"
  list = ["TO FIT IN 900ms", "  line 2: api to db: timeout 5s -> 900ms"]
  with_tool(() => expect_fit(text, "900ms --round 1s", list, [("5s", "900ms")]))
}

test "--round leaves a cut as it is if rounding would take it below its floor" with scenarios {
  text = "service api\n  call db timeout 5s\n  call cache timeout 5s\nservice db\nservice cache\n"
  list = [
    "TO FIT IN 1.9s",
    "  line 2: api to db: timeout 5s -> 950ms",
    "  line 3: api to cache: timeout 5s -> 950ms",
  ]
  with_tool(() => expect_fit(text, "1.9s --round 1s", list, [("5s", "950ms")]))
}

test "--round may land on a floor, and fitting carries on from an unrounded cut" with scenarios {
  text = """
    service shop
      call bank timeout 5s needs 1.2s
      call mail timeout 5s needs 1s
    service bank
      work 600ms
      call db timeout 5s
    service mail
    service db
    """

  list = [
    "TO FIT IN 3.088s",
    "  line 2: shop to bank: timeout 5s -> 1.544s",
    "  line 3: shop to mail: timeout 5s -> 1s",
    "  line 6: bank to db: timeout 5s -> 944ms",
  ]
  edits = [
    ("bank timeout 5s", "bank timeout 1.544s"),
    ("mail timeout 5s", "mail timeout 1s"),
    ("db timeout 5s", "db timeout 944ms"),
  ]
  with_tool(() => expect_fit(text, "3.088s --round 1s", list, edits))
}
