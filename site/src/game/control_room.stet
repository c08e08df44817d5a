// A game, and what the engineer is saying about it.
import ./engineer { is_good_advice }
import ./game { Game, News }
import ./orders { Order }

// A move that she has made is kept as words, since the line that it named may have gone.
pub type Remark = greeting | hint(Order) | no_hint | own_move(words: Text)

pub type ControlRoom { pub readonly game: Game, pub readonly remark: Remark }
  // A hint that's showing would be obeyed, and would do no harm, on the grid as it stands.
  claim if @remark is :hint(order) { is_good_advice(order, @game.grid, @game.limits) }

pub fn ControlRoom.new(take game: Game) -> ControlRoom { ControlRoom { game, remark: :greeting } }

pub fn ControlRoom.tick(edit self) -> List<News> {
  // A hint stays until the first tick when it has gone bad, and no tick brings one back.
  claim if old @remark is :hint(order) and not is_good_advice(order, @game.grid, @game.limits) {
    @remark == :greeting
  } else {
    @remark == old @remark
  }

  news = @game.tick()
  if @remark is :hint(order) and not engineer.is_advisable(order, @game.grid, @game.limits) {
    @remark = :greeting
  }

  news
}

// Fails with an `orders.Refusal` if the order can't be carried out.
pub fn ControlRoom.obey(edit self, order: Order) {
  claim if fails { identical(self, old self) } else { @remark == :greeting }

  @game.obey(order)

  // Any hint was about the grid as it was before.
  @remark = :greeting
}

pub fn ControlRoom.ask_for_hint(edit self) {
  @remark = if engineer.advice(@game) is some(order) { :hint(order) } else { :no_hint }
}

pub fn ControlRoom.tell_of_move(edit self, take words: Text) { @remark = :own_move(words) }
