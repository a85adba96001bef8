import router
import ../../share/platforms { Platform }
import ./layout { Shell }

// Goes around a platform's screens.
pub view PlatformLayout(platform: Platform, children: view()) at "/{platform}" in Shell {
  live section = router.segments().get(1) else ""

  <div class="platform-bar">
    <h1>{platform.label}</h1>
    <nav aria-label={platform.label}>
      <a href="/{platform}" aria-current={if @section == "" { "page" }}>
        "Plan"
      </a>
      <a href="/{platform}/releases" aria-current={if @section == "releases" { "page" }}>
        "Releases"
      </a>
      <a href="/{platform}/counts" aria-current={if @section == "counts" { "page" }}>
        "Counts"
      </a>
      <a href="/{platform}/history" aria-current={if @section == "history" { "page" }}>
        "History"
      </a>
    </nav>
  </div>
  children()
}
