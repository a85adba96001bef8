// What the manager has seen of the plan that she has open.
import router
import ../../share/platforms { Platform }
import ../../src/approvals { Basis }

data Look { platform: Platform, basis: Basis }

// This can't be the screen's own var. Back shows a screen's last figures, and Stet starts it over,
// vars and all, when newer ones come, which may be long after she has read the old ones.
var look: Look? = none

// The plan stays in view while another screen loads.
task forget_once_she_leaves {
  run while @look is some(it)
    and router.segments() != [it.platform.name]
    and router.shown_url() == router.url

  @look = none
}

// `seen` is the plan as it was first shown, with the manager's own changes since. Other people's
// are drawn as they come, but she may not notice them, so they stay out of it until they've stopped
// an approval. `calls.deciding_on` won't do, since it overlooks a change that comes with a sign-in
// or with the answer to a save.
pub helper looking_at(platform: Platform, shown: Basis) {
  var first_shown = shown

  pub live seen: Basis = if @look is some(it) and it.platform == platform {
    it.basis
  } else {
    @first_shown
  }

  task begin { set(@seen) }

  pub fn set(basis: Basis) { @look = Look { platform, basis } }

  pub fn change(update: fn(edit Basis)) {
    var basis = copy @seen
    update(edit basis)
    set(basis)
  }
}
