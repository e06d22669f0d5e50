// The stack of open topics. The claims here only serve the proofs of those in floor.stet.
part of floor

import ../events { agenda, Event, Topic, TopicId }
import ../member { Member }
import ../promises/clearing { closing, turn_left }
import ../promises/queues { has_distinct_tickets, notices, notices_for, waits_on }
import ../promises/topics { topic_news }
import ../words { Title }

pub fn Floor.current_topic(self) -> TopicId { @stack.last()?.id else agenda }

// Returns none unless the topic is open.
fn Floor.depth_of(self, id: TopicId) -> Int? {
  if id == agenda { 0 } else { @stack.first_where(topic => topic.id == id)?.depth }
}

fn Floor.open(edit self, title: Title, raised_by: Member, edit events: List<Event>) {
  @last_topic += 1
  depth = (@stack.last()?.depth else 0) + 1
  topic = Topic { id: @last_topic, title, raised_by, parent: @current_topic(), depth }
  @stack.push(topic)
  events.push(:opened(topic))
}

// Any topics above this one stay open, and every other queue stays as it was.
fn Floor.close(edit self, id: TopicId, chair: Member?, edit events: List<Event>) {
  claim @stack == (old @stack).filter(topic => topic.id != id)
  claim @waiting == (old @waiting).filter(request => not waits_on(request, id))
  claim @holder == turn_left(old @holder, id), @paused == turn_left(old @paused, id)
  claim events == old events + closing(old @holder, old @paused, old @waiting, id, chair)
  claim topic_news(events) == topic_news(old events) + [:closed(id, chair)]
  claim notices(events) == notices(old events) + notices_for(old @waiting, id)
  claim if has_distinct_tickets(old self) { has_distinct_tickets(self) }

  if subject_of(@paused) == id { @end_paused_turn(:closed, edit events) }
  if subject_of(@holder) == id { @end_turn(:closed, edit events) }
  @stack.retain(topic => topic.id != id)
  events.push(:closed(id, chair))
  events += @waiting
    .filter(request => request.purpose.topic() == id)
    .map(request => Event.dropped(request.member, request.ticket, id))
  @waiting.retain(request => request.purpose.topic() != id)
}
