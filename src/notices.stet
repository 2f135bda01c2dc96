// What a key has to say when the picture doesn't show it, and how long that stays up.
//
// The latest notice shows, until any `Action` ends it. A refused dig's lasts longer than the rest,
// since it's about where the cursor is. Another notice only covers it, and it comes back after
// that.
import ./game { Refusal }
import ./landing { Way }
import ./ties { Verdict }
import ./units { Heading }

pub type Notice =
  | refused(Refusal)
  | nothing_to_land_on(Way)
  | nothing_to_follow
  | no_further(Heading)
  | measured(Verdict)

// All that she can do to end a notice. Zooming, sketching, opening a page and a jump that goes
// nowhere leave it up.
pub table Action | ends_refusal: Bool {
  move           | true
  aim            | true
  stop_aiming    | true
  dig            | true
  review         | true
  measure        | false
  take_back      | false
  toggle_grass   | false
}

pub type Notices { refusal: Refusal? = none, on_top: Notice? = none }

pub fn Notices.new() -> Notices { Notices {} }

pub fn Notices.showing(self) -> Notice? {
  @on_top else @refusal.map(reason => Notice.refused(reason))
}

pub fn Notices.post(edit self, notice: Notice) {
  claim @showing() == notice

  if notice is :refused(reason) { self = Notices { refusal: reason } } else { @on_top = notice }
}

// Takes down whatever this action ends.
pub fn Notices.expire(edit self, action: Action) {
  @on_top = none
  if action.ends_refusal { @refusal = none }
}
