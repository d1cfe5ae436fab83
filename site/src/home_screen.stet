// The first screen.
import router
import ./layout { Shell }

view HomeScreen() at "/" in Shell {
  task open_catalog { router.replace("/sessions") }
}
