// The names in the archive that complete what's being typed.
import ../../src/musicians

// This isn't a live query, since no form is sent while one of those is loading.
pub helper suggestions(typed: Text) {
  pub var names: List<Text> = []

  task fetch {
    restart on typed

    @names = []
    @names = await Server.musicians.suggest(typed)
  }
}
