type Editor = ann | bo | cy | di  // With only four, random steps often meet.

// The model hands out numbered tickets, as a shop does, and serves the lowest.
fn standing_by_ticket(tickets: Map<Editor, Int>, editor: Editor) -> Standing {
  own = tickets.get(editor) else return :not_in_line
  ahead = tickets.count((_, ticket) => ticket < own)
  if ahead == 0 { :in_control } else { :waiting(ahead) }
}

test "the suite agrees with a model that hands out tickets" (steps: List<(Editor, Command, u16)>) {
  var suite = Suite {}, tickets = Map<Editor, Int>(), now = MonotonicTime.distant_past()
  clients = Editor.all.map(_ => suite.admit())
  for ticket, (editor, command, pause_ms) in steps {
    now += Duration.from_ms(pause_ms)
    before = suite.deck.display(now)
    was_in_edit = suite.deck.is_in_edit(now)
    standing = standing_by_ticket(tickets, editor)
    reply = suite.handle(clients[Int(editor)], command, now)
    after = suite.deck.display(now)

    match command {
      :request => {
        if not tickets.has(editor) { tickets[editor] = ticket }
        expect reply == :standing(standing_by_ticket(tickets, editor)) and after == before
      }
      :release => {
        tickets.swap_remove(editor)
        expect reply == :standing(:not_in_line)
        expect after
          == if standing is :in_control { Display { ..before, mode: :stopped } } else { before }
      }
      :status => expect reply == :status(before, standing) and after == before
      :count_takes => expect reply is :take_count(_) and after == before
      :show_take(_) => expect reply is :found_take(_) | :no_such_take and after == before
      :operate(_) if standing is not :in_control =>
        expect reply == :refused(standing) and after == before
      :operate(:record) if was_in_edit => expect reply == :edit_in_progress and after == before
      :operate(operation) => {
        expect reply == :done(after)
        expect after == match operation {
          :cue(point, preroll) => Display { mode: :cued, position: point.minus(preroll) }
          :play => Display { ..before, mode: :playing }
          :stop => Display { ..before, mode: :stopped }
          :record => Display { ..before, mode: :recording }
          :make_edit(plan) => Display {
            mode: if plan.preroll == 0 { :recording } else { :prerolling },
            position: plan.in_point.minus(plan.preroll),
          }
        }
      }
    }

    for other in Editor.all {
      expect suite.standing(clients[Int(other)]) == standing_by_ticket(tickets, other)
    }
  }
}

test "no later client is taken for the controller" {
  var suite = Suite {}
  controller = suite.admit()
  expect suite.handle(controller, :request, MonotonicTime.distant_past()) == :standing(:in_control)
  for _ in 0..100_000 {
    stranger = suite.admit()
    expect suite.standing(stranger) == :not_in_line
  }
}
