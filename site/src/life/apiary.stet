// The world as the page holds it. The page can read all of it, but can only change it by a tick or
// an order, so the claims of those two cover all that ever happens.
import ./keeper { Order }
import ./laws { queues_are_in_order }
import ./world { World }

pub type Apiary { pub readonly world: World }
  claim queues_are_in_order(@world)

pub fn Apiary.new() -> Apiary { Apiary { world: World.under_way() } }

pub fn Apiary.step(edit self) { @world.step() }

pub fn Apiary.obey(edit self, order: Order) { keeper.obey(edit @world, order) }
