// Proves that nobody hears their own voice.
part of studio

// Whatever the patches are, and whomever a listener follows, the mix that a tick makes for them is
// just what it would be without the frames that they sent.
pub proof fn nobody_hears_their_own_voice(studio: Studio<u8>, ear: Ear, voices: [Voice]) {
  require voices.size <= audio.max_voices

  spec others = voices.filter(voice => voice.speaker != ear.owner)
  claim studio.effective_ear(ear).mix(studio.patched_voices(voices))
    == studio.effective_ear(ear).mix(studio.patched_voices(others))
}
