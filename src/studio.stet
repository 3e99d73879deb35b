// Who has joined, what each of them may do, and what each hears. This file has the state and what's
// always true of it, and each part has one job. Nothing in them waits or uses the network.
part studio/sessions, studio/subscriptions, studio/patches, studio/talking, studio/mixing
part studio/proofs/listening_in, studio/proofs/own_voice, studio/proofs/patches
part studio/proofs/replies, studio/proofs/steps, studio/proofs/talkback

import sha256
import ./audio { Circuits, Frame, Patch, PersonId, Route, Samples, Voice }
import ./jitter
import ./mixer { Ear, Role, Volumes }
import ./roster { Person, Roster, are_distinct }

// The codes are the protocol's.
pub table Refusal | code: u8 {
  bad_cookie      | 1
  bad_token       | 2
  try_later       | 3
  no_session      | 4
  not_allowed     | 5
  no_such_host    | 6
  no_such_patch   | 7
  no_such_ear     | 8
  far_behind      | 9
  for_other_host  | 10
}

type Member<Address> {
  login: Login<Address>,
  key: SessionKey,
  last_heard_at: Duration,
  ear: Ear,

  // Subscribing and listening in share this.
  subscription_revision: Size? = none,

  // Each kind has its own timing, or a cue could cut or shift what its producer says on air.
  circuit_frames: jitter.Buffer = jitter.Buffer(),
  private_frames: jitter.Buffer = jitter.Buffer(),
}

// The server's addresses are net.Peers, which tests can't make.
pub type Studio<Address> {
  pub readonly roster: Roster,
  members: Map<PersonId, Member<Address>> = Map(),

  // These outlast their sessions, since a delayed join's cookie can too.
  latest_logins: Map<PersonId, Login<Address>> = Map(),

  // Everyone but a broadcast has one, whether or not they've joined, so a rejoin can't undo a cut.
  patches: Map<PersonId, Patch>,
}
  claim every id, member in @members { member.ear.owner == id }
  claim every method except [member] { @roster == old @roster }

  // Each ear has its owner's role from the studio file, which decides if it can hear talkback.
  claim every id, member in @members { @roster.gives_role(id, member.ear.role) }

  // The broadcast listens to the circuits that the studio file puts on air, and to no others.
  claim every _, member in @members {
    if member.ear.role == :broadcast { @roster.is_just_on_air(member.ear.volumes) }
  }

  // No circuit frame ever waits among private ones, where they could affect its timing.
  claim every _, member in @members {
    every frame: Frame {
      if member.private_frames.holds(frame) { frame.route is :private(_) }
    }
  }

  // A session's login is remembered until that person joins again.
  claim every id, member in @members {
    @latest_logins.get(id) is some(latest) and identical(latest, member.login)
  }
  claim every method except [join, member] { identical(@latest_logins, old @latest_logins) }

  // Nothing but a set changes a patch, and nothing changes who has one.
  claim every method except [set_patch, member] { identical(@patches, old @patches) }
  claim every id: PersonId { @patches.has(id) == @roster.gives_patch(id) }

  // No address is sent two people's mixes.
  claim every id, member in @members {
    every other_id, other in @members {
      id == other_id or not identical(member.login.address, other.login.address)
    }
  }

pub fn Studio.new<Address>(roster: Roster, first_revision: Size) -> Studio<Address> {
  claim identical(result.patches, roster.first_patches(first_revision))

  Studio { roster, patches: roster.first_patches(first_revision) }
}

pub spec fn Studio.member_count(self) -> Int { @members.size }

spec fn Studio.has_same_others<Address>(self, before: Studio<Address>, id: PersonId) -> Bool {
  every other: PersonId {
    other == id or identical(@members.get(other), before.members.get(other))
  }
}

fn Studio.member<Address>(self, caller: Caller) -> edit Member<Address> {
  @members.get(caller.id) else panic("a Caller is used before anyone else can leave or join")
}
