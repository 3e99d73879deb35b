// Proves that private talkback changes no reply, except to its sender's private frames.
part of studio

import ../../wire { Command, Reply }

// Any request but a hello, which the studio never sees. A join's token and cookie have been
// checked.
pub type Probe = join(name: Text, login: Login<u8>, key: SessionKey) | command(Session, Command)

// This makes the calls that Server.answer does.
fn answer(edit studio: Studio<u8>, probe: Probe, sender: u8, now: Duration) -> Reply? {
  match probe {
    :join(name, login, key) => {
      person = studio.roster.person_named(name) else fail Refusal.bad_token
      :welcome(studio.join(person, login, key, now))
    }
    :command(session, command) => {
      caller = studio.authenticate(session, sender, now)
      obey(edit studio, caller, command)
    }
  }
}

fn obey(edit studio: Studio<u8>, caller: Caller, command: Command) -> Reply? {
  match command {
    :keep_alive => {}
    :leave => studio.leave(caller)
    :talk(number, frame) => studio.talk(caller, number, frame)
    :subscribe(revision, volumes) => return :subscribed(studio.subscribe(caller, revision, volumes))
    :listen_in(revision, person) => return :subscribed(studio.listen_in(caller, revision, person))
    :set_patch(person, patch) => return :patch(studio.set_patch(caller, person, patch))
    :get_patch(person) => return :patch(studio.get_patch(caller, person))
  }

  none
}

fn reply_to(take studio: Studio<u8>, probe: Probe, sender: u8, now: Duration) -> Reply? {
  answer(edit studio, probe, sender, now) catch refusal { :refused(refusal) }
}

// Whether this is a frame from the same speaker, and of the same kind.
fn Probe.shares_buffer_with(self, speaker: Caller, other: Frame) -> Bool {
  self is :command(session, :talk(_, frame))
    and session.person == speaker.id
    and (frame.route is :private(_)) == (other.route is :private(_))
}

fn is_taken_or_refused_for_its_number(reply: Reply?) -> Bool {
  reply is none | some(:refused(:far_behind | :for_other_host))
}

// The next request gets the same reply whether or not a frame has been sent, unless it's another
// frame of that kind from that speaker. Even then, all that can change is refusal 9 or 10.
pub fn replies_keep_frames_secret(
  edit studio: Studio<u8>,
  speaker: Caller,
  number: Size,
  secret_frame: Frame,
  probe: Probe,
  sender: u8,
  now: Duration,
) -> Bool fails nothing {
  claim result

  before = reply_to(studio, probe, sender, now)
  studio.talk(speaker, number, secret_frame) catch _ {}
  after = reply_to(studio, probe, sender, now)
  if probe.shares_buffer_with(speaker, secret_frame)
      and is_taken_or_refused_for_its_number(before) {
    is_taken_or_refused_for_its_number(after)
  } else {
    after == before
  }
}
