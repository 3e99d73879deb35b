// Proves that private talkback changes no reply, except to its sender's private frames.
part of studio

pub type Probe =
  | join(name: Text, login: Login<u8>, key: SessionKey)
  | subscribe(session: Session, revision: Size, volumes: Volumes)
  | listen_in(session: Session, revision: Size, person: PersonId)

type Outcome = welcomed(Session) | subscribed(Size) | refused(Refusal)

fn answer(edit studio: Studio<u8>, probe: Probe, sender: u8, now: Duration) -> Outcome {
  match probe {
    :join(name, login, key) => {
      person = studio.roster.person_named(name) else fail Refusal.bad_token
      :welcomed(studio.join(person, login, key, now))
    }
    :subscribe(session, revision, volumes) =>
      :subscribed(studio.subscribe(studio.authenticate(session, sender, now), revision, volumes))
    :listen_in(session, revision, person) =>
      :subscribed(studio.listen_in(studio.authenticate(session, sender, now), revision, person))
  }
}

fn outcome(take studio: Studio<u8>, probe: Probe, sender: u8, now: Duration) -> Outcome {
  answer(edit studio, probe, sender, now) catch refusal { :refused(refusal) }
}

// Each of those gets the same answer or refusal, whether or not a frame has been sent.
pub fn replies_keep_frames_secret(
  edit studio: Studio<u8>,
  speaker: Caller,
  number: Size,
  secret_frame: Frame,
  probe: Probe,
  sender: u8,
  now: Duration,
) -> Bool fails nothing {
  claim result

  before = outcome(studio, probe, sender, now)
  studio.talk(speaker, number, secret_frame) catch _ {}
  outcome(studio, probe, sender, now) == before
}

type PatchOutcome = told(PatchStatus) | refused(Refusal)

// With no patch, this is a get.
fn patch_outcome(
  take studio: Studio<u8>,
  caller: Caller,
  person: PersonId,
  patch: Patch?,
) -> PatchOutcome {
  :told(match patch {
    some(given) => studio.set_patch(caller, person, given)
    none => studio.get_patch(caller, person)
  }) catch refusal {
    :refused(refusal)
  }
}

// The same goes for setting or getting a patch.
pub fn patches_keep_frames_secret(
  edit studio: Studio<u8>,
  speaker: Caller,
  number: Size,
  secret_frame: Frame,
  caller: Caller,
  person: PersonId,
  patch: Patch?,
) -> Bool fails nothing {
  claim result

  before = patch_outcome(studio, caller, person, patch)
  studio.talk(speaker, number, secret_frame) catch _ {}
  patch_outcome(studio, caller, person, patch) == before
}

fn talk_refusal(
  take studio: Studio<u8>,
  session: Session,
  number: Size,
  frame: Frame,
  sender: u8,
  now: Duration,
) -> Refusal? {
  studio.talk(studio.authenticate(session, sender, now), number, frame) catch refusal {
    return refusal
  }

  none
}

fn is_allowed(refusal: Refusal?) -> Bool { refusal is none | some(:far_behind | :for_other_host) }

// The same goes for another frame, unless it's of the same kind and from the same speaker. Even
// then, all that can change is whether it's refused for its number.
pub fn refusals_keep_frames_secret(
  edit studio: Studio<u8>,
  speaker: Caller,
  secret_number: Size,
  secret_frame: Frame,
  session: Session,
  number: Size,
  frame: Frame,
  sender: u8,
  now: Duration,
) -> Bool fails nothing {
  claim result

  before = talk_refusal(studio, session, number, frame, sender, now)
  studio.talk(speaker, secret_number, secret_frame) catch _ {}
  after = talk_refusal(studio, session, number, frame, sender, now)
  is_same_kind = (frame.route is :private(_)) == (secret_frame.route is :private(_))
  if is_same_kind and session.person == speaker.id and is_allowed(before) {
    is_allowed(after)
  } else {
    after == before
  }
}
