import ./deck { Edit, Mode, Recording }
import ./timecode { Timecode }

type Editor = ann | bo | cy | di  // With only four, random steps often meet.

// The model hands out numbered tickets, as a shop does, and serves the lowest.
fn standing_by_ticket(tickets: Map<Editor, Int>, editor: Editor) -> Standing {
  own = tickets.get(editor) else return :not_in_line
  ahead = tickets.count((_, ticket) => ticket < own)
  if ahead == 0 { :in_control } else { :waiting(ahead) }
}

test "the suite agrees with a model that hands out tickets" (steps: List<(Editor, Command, u16)>) {
  var suite = Suite {}, tickets = Map<Editor, Int>(), now = MonotonicTime.distant_past()
  clients = Editor.all.map(_ => suite.admit())
  for ticket, (editor, command, pause_ms) in steps {
    now += Duration.from_ms(pause_ms)
    before = suite.deck.display(now)
    was_in_edit = suite.deck.is_in_edit(now)
    standing = standing_by_ticket(tickets, editor)
    reply = suite.handle(clients[Int(editor)], command, now)
    after = suite.deck.display(now)

    match command {
      :request => {
        if not tickets.has(editor) { tickets[editor] = ticket }
        expect reply == :standing(standing_by_ticket(tickets, editor)) and after == before
      }
      :release => {
        tickets.swap_remove(editor)
        expect reply == :standing(:not_in_line)
        expect after
          == if standing is :in_control { Display { ..before, mode: :stopped } } else { before }
      }
      :status => expect reply == :status(before, standing) and after == before
      :count_takes => expect reply is :take_count(_) and after == before
      :show_take(_) => expect reply is :found_take(_) | :no_such_take and after == before
      :operate(_) | :trim(_) if standing is not :in_control =>
        expect reply == :refused(standing) and after == before
      :trim(_) if not was_in_edit => expect reply == :not_trimmed(:no_edit) and after == before
      :trim(_) => expect reply is :trimmed(_) | :not_trimmed(:bad_length | :already_reached)
        and after == before
      :operate(:record) if was_in_edit => expect reply == :edit_in_progress and after == before
      :operate(operation) => {
        expect reply == :done(after)
        expect after == match operation {
          :cue(point, preroll) => Display { mode: :cued, position: point.minus(preroll) }
          :play => Display { ..before, mode: :playing }
          :stop => Display { ..before, mode: :stopped }
          :record => Display { ..before, mode: :recording }
          :make_edit(plan) => Display {
            mode: if plan.preroll == 0 { :recording } else { :prerolling },
            position: plan.in_point.minus(plan.preroll),
          }
        }
      }
    }

    for other in Editor.all {
      expect suite.standing(clients[Int(other)]) == standing_by_ticket(tickets, other)
    }
  }
}

test "no later client is taken for the controller" {
  var suite = Suite {}
  controller = suite.admit()
  expect suite.handle(controller, :request, MonotonicTime.distant_past()) == :standing(:in_control)
  for _ in 0..100_000 {
    stranger = suite.admit()
    expect suite.standing(stranger) == :not_in_line
  }
}

// This deck moves a frame at a time, and decides at each one whether to punch in or out.
type SteppedDeck {
  mode: Mode = :stopped,
  position: Timecode = timecode.midnight,
  // When the tape started to roll, and how many frames it has moved since.
  roll: (MonotonicTime, Int)? = none,
  preroll_left: Int = 0,
  in_point: Timecode = timecode.midnight,
  out_point: Timecode? = none,
  recorded: List<Timecode> = [],
  log: List<Recording> = [],
  has_finished_edit: Bool = false,
}

fn SteppedDeck.catch_up(edit self, now: MonotonicTime) {
  while @roll is some((since, moved)) and (now - since) * 30_000 >= 1001s * (moved + 1) {
    @roll = (since, moved + 1)
    if @mode is :recording { @recorded.push(@position) }
    @position = @position.plus(1)
    if @mode is :prerolling {
      @preroll_left -= 1
      if @preroll_left == 0 { @mode = :recording }
    } else if @position == @out_point {
      @operate(:stop, now)
      @has_finished_edit = true
    }
  }
}

fn SteppedDeck.operate(edit self, operation: Operation, now: MonotonicTime) {
  if operation is not :record and @recorded.first() is some(start) {
    @log.push(Recording { start, frames: @recorded.size })
    @recorded.clear()
  }

  @out_point = none
  @has_finished_edit = false
  match operation {
    :stop => {
      @mode = :stopped
      @roll = none
    }
    :cue(point, preroll) => {
      @mode = :cued
      @position = point.minus(preroll)
      @roll = none
    }
    :play | :record => {
      @mode = if operation is :play { :playing } else { :recording }
      @roll = @roll else (now, 0)
    }
    :make_edit(plan) => {
      @mode = if plan.preroll == 0 { :recording } else { :prerolling }
      @position = plan.in_point.minus(plan.preroll)
      @roll = (now, 0)
      @preroll_left = plan.preroll
      @in_point = plan.in_point
      @out_point = plan.in_point.plus(plan.length)
    }
  }
}

fn SteppedDeck.trim(edit self, frames: Int) -> Reply {
  old_out = @out_point else return :not_trimmed(:no_edit)
  if -frames >= @in_point.frames_until(old_out) { return :not_trimmed(:bad_length) }

  new_out = if frames < 0 { old_out.minus(-frames) } else { old_out.plus(frames) }
  if @recorded.has(new_out) or @position == new_out { return :not_trimmed(:already_reached) }

  @out_point = new_out
  :trimmed(new_out)
}

// The edits and the pauses are of much the same length, so a step lands in any part of an edit.
type FewFrames = Int where 0 <= it <= 4

type SmallTrim = Int where -4 <= it <= 4

type Move =
  | play
  | stop
  | record
  | cue(Timecode)
  | make_edit(Timecode, FewFrames, FewFrames)
  | trim(SmallTrim)
  | hand_over
  | look

fn operation_of(move: Move) -> Operation? {
  match move {
    :play => :play
    :stop | :hand_over => :stop
    :record => :record
    :cue(point) => :cue(point, 2)
    :make_edit(in_point, extra, preroll) =>
      :make_edit(Edit { in_point, length: 1 + extra, preroll })
    :trim(_) | :look => none
  }
}

test "the deck and the log agree with a deck that moves a frame at a time" (
  steps: List<(Move, u8)>,
) {
  expect_same_as_stepped_deck(steps)
}

// Among all the other moves, few trims would find an edit in progress, and fewer would add up.
test "a run of trims agrees with a deck that moves a frame at a time" (
  in_point: Timecode,
  preroll: FewFrames,
  trims: List<(SmallTrim, u8)>,
) {
  start: List<(Move, u8)> = [(:make_edit(in_point, 4, preroll), 0)]
  expect_same_as_stepped_deck(
    start + trims.map(((frames, pause_ms)) => (Move.trim(frames), pause_ms / 2))
  )
}

fn expect_same_as_stepped_deck(steps: [(Move, u8)]) {
  var suite = Suite {}, model = SteppedDeck {}, now = MonotonicTime.distant_past()
  var controller = suite.admit(), other = suite.admit()
  _ = suite.handle(controller, :request, now)
  for (move, pause_ms) in steps {
    now += Duration.from_ms(pause_ms)
    model.catch_up(now)
    expect suite.finished_edit(other, now) is none
    expect suite.finished_edit(controller, now)
      == if model.has_finished_edit {
        Take { number: model.log.size, recording: model.log[model.log.size - 1] }
      } else {
        none
      }

    if move is :record and model.out_point is not none {
      expect suite.handle(controller, :operate(:record), now) == :edit_in_progress
    } else if move is :trim(frames) {
      expect suite.handle(other, :trim(frames), now) == :refused(:not_in_line)
      expect suite.handle(controller, :trim(frames), now) == model.trim(frames)
    } else if operation_of(move) is some(operation) {
      model.operate(operation, now)
      if move is :hand_over {
        _ = suite.handle(other, :request, now)
        _ = suite.handle(controller, :release, now)
        swap(edit controller, edit other)
      } else {
        expect suite.handle(controller, :operate(operation), now) is :done(_)
      }
    }

    expect suite.deck.display(now) == Display { mode: model.mode, position: model.position }
    expect suite.handle(other, :count_takes, now) == :take_count(model.log.size)
    expect suite.handle(other, :show_take(model.log.size + 1), now) == :no_such_take
    for index, recording in model.log {
      number = index + 1
      expect suite.handle(other, :show_take(number), now) == :found_take(Take { number, recording })
    }
  }
}
