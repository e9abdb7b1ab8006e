# Which services call which. Steps run from top to bottom, except under "parallel".
# Durations are Go's, such as 250ms, 1.5s or 2m30s.

service gateway deadline 10s    # a deadline covers all that's under it
  call auth timeout 500ms       # a timeout covers one attempt
  parallel
    call orders timeout 3s retries 3 pause 100ms, 200ms, 400ms
    call ads                    # no timeout means no limit

service auth
  work 50ms                     # the longest that its own work takes

service ads
  work 800ms

service orders
  work 20ms
  call postgres timeout 2s retries 2 pause 100ms

service postgres                # with no steps, it may hang
