import fake_net
import ./scripted_relay { Quirk, ScriptedRelay, local_relay }

test "a wait whose time has already run out fails at once" with fake_net {
  var server = ScriptedRelay { quirks: [Quirk { at: "greeting", reaction: :stall }] }
  server.serve(() => {
    var link = Link.open(local_relay().peer) catch _ { panic("the server is listening") }
    start = Clock.monotonic()
    expect link.exchange(each(0s, 0s - 1ms)) fails _
    expect Clock.monotonic() - start < 1s
  })
}
