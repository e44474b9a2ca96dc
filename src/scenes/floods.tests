// Clients that send many commands ahead of their replies. Work takes no time here, so the scripts
// in test/ check that a flood doesn't delay anyone else.
import tasks
import server/scenarios { close, wait, write_bytes }
import ../main { send, with_server }

// Each round has three different replies, so one that's lost or out of order shows.
const round = "takes\nplay\nstatus\n"
const round_replies = "ok takes 0\nrefused not-in-line\nok stopped 00:00:00;00 not-in-line\n"

test "clients that flood at once each get every reply, in order" with scenarios {
  rounds = [50, 400, 420]
  with_server(() => {
    heard = tasks.map_index(3, i => send("flooder-{i}", round.repeat(rounds[i])))
    for i, replies in heard { expect replies == round_replies.repeat(rounds[i]) }
  })
}

test "a flooder that stops reading, or hangs up, doesn't hold up another" with scenarios {
  does_hang_up = each(false, true)
  with_server(() => {
    _ = write_bytes("stuck", round.repeat(3000), 0s)
    if does_hang_up { close("stuck") }
    wait(1s)
    expect send("flooder", round.repeat(400)) == round_replies.repeat(400)
  })
}
