// The first screen.
import ../../share/platforms { Platform }
import ./layout { Shell }

view OverviewScreen() at "/" in Shell {
  <h1>"Overview"</h1>
  for platform in Platform.all {
    <a href="/{platform}/releases">"{platform.label} releases"</a>
  }
}
