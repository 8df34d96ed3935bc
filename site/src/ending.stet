// What happens at the window: the coin is returned, another bun is sold, and the bus drives off.
import ./play
import ./rules/streets

pub type Act = chasing | returning_the_coin | selling_a_bun | left_behind

// The price of a bun goes up with the note, so that the change is always one coin.
pub data Sale { note: Int, order: Text, remark: Text }

const sales: [Sale; streets.count] = [
  Sale { note: 20, order: "Oh, thanks. I’ll have another.", remark: "That took eleven years." },
  Sale { note: 100, order: "That one was damp. Another.", remark: "The price includes the whale." },
  Sale {
    note: 500,
    order: "One more. I’ve nothing smaller.",
    remark: "There’s no charge for toasting.",
  },
  Sale { note: 5000, order: "Have we met? A bun, please.", remark: "The bun has been washed." },
  Sale {
    note: 1_000_000,
    order: "And one for the journey back.",
    remark: "That’s five coins returned. The terminus, it turns out, is a request stop.",
  },
  Sale {
    note: 20_000_000,
    order: "No more buns. Well, one.",
    remark: "The customer is always contrary.",
  },
  Sale {
    note: 500_000_000,
    order: "You’re late. So is lunch. Another.",
    remark: "This receipt was printed two ticks ago.",
  },
  Sale {
    note: 10_000_000_000,
    order: "The last one. Can you break this?",
    remark: "That’s eight coins returned. The route, it turns out, is circular.",
  },
]

var stage = Act.returning_the_coin

live is_delivered = play.game.is_delivered()

pub live act: Act = if @is_delivered { @stage } else { :chasing }
pub live sale = sales[play.street_number]

pub live subtitle: Text? = match @act {
  :returning_the_coin => "Your change, sir."
  :selling_a_bun => @sale.order
  else => none
}

task perform {
  restart on @is_delivered

  @stage = :returning_the_coin
  if not @is_delivered { return }
  Window.scroll_into_view("scene")
  await sleep(2800ms)
  @stage = :selling_a_bun
  await sleep(3s)
  @stage = :left_behind
}
