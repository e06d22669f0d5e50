// What each command does. The claims here only serve the proofs of those in floor.stet.
part of floor

import ../events { agenda, Event, LimitMs }
import ../member { Member }
import ../promises/allowed { is_allowed }
import ../promises/changes { Act }
import ../refusal { Refusal }

// Does just what was asked, which may leave the floor empty or a point of order waiting.
fn Floor.carry_out(edit self, member: Member, action: Action) -> List<Event> fails Refusal {
  claim succeeds == is_allowed(old self, member, action)
  claim fails or meets_rules_already(Act(old self, member, action, self, result))
  claim fails or has_queues_halfway(Act(old self, member, action, self, result))
  claim fails or has_agenda_halfway(Act(old self, member, action, self, result))

  var events = List<Event>()
  match action {
    :ask(purpose) => @ask(member, purpose)
    :withdraw(ticket) => @withdraw(member, ticket)
    :say(words) => events.push(:said(@turn_of(member), words))
    :finish => {
      _ = @turn_of(member)
      @end_turn(:done, edit events)
    }
    :cut(speaker) => {
      @check_is_chair(member)
      if @holder?.member != speaker { fail Refusal.not_speaking }
      @end_turn(:cut, edit events)
    }
    :close(id) => {
      @check_is_chair(member)
      if id == agenda { fail Refusal.agenda_stays_open }
      if @depth_of(id) is none { fail Refusal.no_such_topic }
      @close(id, member, edit events)
    }
    :bar(target) => {
      @check_is_chair(member)
      @bar(target, member, edit events)
    }
    :unbar(target) => {
      @check_is_chair(member)
      if not @barred.has(target) { fail Refusal.not_barred }
      @barred.retain(other => other != target)
      events.push(:unbarred(target, member, @current_topic()))
    }
    :list(ms, title) => {
      @check_is_chair(member)
      events.push(:listed(@list(ms, title, member)))
    }
    :strike(number) => {
      @check_is_chair(member)
      _ = @remove_upcoming(number)
      events.push(:struck(number, member))
    }
    :begin(number) => {
      @check_is_chair(member)
      events += @begin(number, member)
    }
    :extend(number, ms) => {
      @check_is_chair(member)
      events.push(:extended(@extend(number, ms), member, @current_topic()))
    }
    :limit(ms) => {
      @check_is_chair(member)
      @set_limit(ms, member, edit events)
    }
    :lift_limit => {
      @check_is_chair(member)
      if @limit is none { fail Refusal.no_limit }
      @limit = none
      events.push(:unlimited(member, @current_topic()))
    }
  }

  events
}

fn Floor.check_is_chair(self, member: Member) {
  if not @setup.chairs.has(member) { fail Refusal.not_chair }
}

// ## Bars

fn Floor.bar(edit self, member: Member, chair: Member, edit events: List<Event>) {
  if not @setup.members.has(member) { fail Refusal.no_such_member }
  if @setup.chairs.has(member) { fail Refusal.is_chair }
  if @barred.has(member) { fail Refusal.already_barred }

  events.push(:barred(member, chair, @current_topic()))
  @waiting.retain(request => request.member != member or request.purpose is not :point_of_order)
  if @holder is some(turn) and turn.member == member and turn.kind is :point_of_order {
    @end_turn(:cut, edit events)
  }

  @barred.push(member)
}

// ## The limit on turns

// A paused turn isn't cut down, since its speaker has to resume with exactly the time that they
// had.
fn Floor.set_limit(edit self, ms: LimitMs, chair: Member, edit events: List<Event>) {
  @limit = ms
  events.push(:limited(ms, chair, @current_topic()))
  if edit @holder is some(turn) and turn.kind is not :point_of_order and turn.ms_left > ms {
    turn.ms_left = ms
    events.push(:shortened(turn))
  }
}
