// The stored data, who may reach it, and the rules that every change has to pass.
import error
import server/saved_state { Tx }
import server/store
import ./game { Game }

data GameIndexes { member: store.Index<Text> }

GameIndexes is store.Indexes<Text, Game> {
  fn add_keys(edit self, _id: Text, game: Game) {
    for owner in game.owners { @member.add(owner.member) }
  }
}

// The tables are private, so a route can only reach a game by saying which member is asking.
pub type State { games: store.Table<Text, Game, store.InMemory, GameIndexes> = store.Table() }
pub State is store.Tables

pub const database = saved_state.Database<State>.new()

// Someone else's game gets 404, as if it didn't exist.
pub fn State.game_for(self, member: Str, id: Str) -> Game {
  claim if succeeds { result.has_owner(member) }

  game = error.found(@games.get(id))
  if not game.has_owner(member) { fail error.not_found() }
  game
}

pub fn State.add_game(edit self, id: Str, take game: Game) { @games.insert(id, game) }

// Lets the member who is making this change edit one of their games. A game that's left with no
// owners is deleted.
pub fn State.edit_game(edit self, tx: Tx, id: Str, change: fn(edit Game)) -> Game {
  var game = @game_for(tx.user_id, id)
  change(edit game)
  if game.owners.is_empty() { @games.remove(id) } else { @games.put(id, game) }
  game
}

// Takes a removed member out of their games. The library calls it as that member.
pub fn State.remove_member(edit self, edit tx: Tx, _member_id: Str) {
  State { games: _ } = self  // A new table won't compile until it's listed here.
  for id in @games.all_with_key(it => it.member, tx.user_id).keys() {
    _ = @edit_game(tx, id, game => game.leave(tx.user_id))
  }
}

pub State is saved_state.Stored {
  keeps_members = true

  // This runs after every change, whichever route or job made it. If a rule is broken, nothing is
  // saved.
  fn rules(before: State, after: State, edit tx: Tx) {
    State { games } = after  // A new table won't compile until it's listed here.
    member = tx.user_id

    only_owners = games.all_old_rows(before.games, game => game.has_owner(member))
    tx.guard_rule("only its owners can change a game", only_owners)

    game_count = games.count_by(it => it.member, member)
    tx.guard_rule(
      "a member plays at most 20 games",
      game_count <= 20,
      message: "You can play at most 20 games. Leave one first.",
    )
  }
}
