// One pot or carrier of food.
import server/store
import ./units { Label, Portions }

pub type Batch { pub readonly dish: Label, pub readonly portions: Portions }

pub Batch is store.Row

pub fn Batch.open(dish: Label, portions: Portions) -> Batch { Batch { dish, portions } }
