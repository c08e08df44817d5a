// The sentence below the map. captions.stet finds its words.
import ../session
import ./captions
import ./hand

pub view CaptionBar() {
  live loose_from = if hand.bypass_end is none { hand.bypass_start } else { none }
  live caption = captions.caption(session.game, hand.intentions, @loose_from)

  <p class="caption tone-{@caption.tone.name}">{@caption.text}</p>
}
