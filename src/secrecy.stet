// Proves that no reply gives private talkback away. Nothing calls this. The proofs that it's in
// nobody else's mix are in src/mixer.stet.
part of studio

pub type Probe =
  | join(name: Text, login: Login<u8>, key: SessionKey)
  | subscribe(session: Session, revision: Size, volumes: Volumes)
  | talk(session: Session, number: Size, frame: Frame)

type Outcome = welcomed(Session) | subscribed(Size) | queued | refused(Refusal)

fn answer(edit studio: Studio<u8>, probe: Probe, sender: u8, now: Duration) -> Outcome {
  match probe {
    :join(name, login, key) => {
      person = studio.roster.person_named(name) else fail Refusal.bad_token
      :welcomed(studio.join(person, login, key, now))
    }
    :subscribe(session, revision, volumes) =>
      :subscribed(studio.subscribe(studio.authenticate(session, sender, now), revision, volumes))
    :talk(session, number, frame) => {
      studio.talk(studio.authenticate(session, sender, now), number, frame)
      :queued
    }
  }
}

fn outcome(take studio: Studio<u8>, probe: Probe, sender: u8, now: Duration) -> Outcome {
  answer(edit studio, probe, sender, now) catch refusal { :refused(refusal) }
}

// Any request gets the same answer or refusal, whether or not a frame has been sent.
pub fn replies_keep_frames_secret(
  edit studio: Studio<u8>,
  speaker: Caller,
  number: Size,
  secret_frame: Frame,
  probe: Probe,
  sender: u8,
  now: Duration,
) -> Bool fails nothing {
  claim result

  before = outcome(studio, probe, sender, now)
  studio.talk(speaker, number, secret_frame) catch _ {}
  outcome(studio, probe, sender, now) == before
}
