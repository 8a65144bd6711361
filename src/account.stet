// A farmer's minutes. A minute is only worth the same at one gate, so a farmer has an account for
// each gate that they use, in each season.
import ./units { Minutes }

pub data AccountId { season: Text, farmer: Text, gate: Text }
pub AccountId is Ordered

// `charged` is for turns, whether they're still to come or over. The other two are from trades.
pub data Account { allotted: Minutes = 0, received: Int = 0, given: Int = 0, charged: Int = 0 }

pub fn Account.balance(self) -> Int { @allotted + @received - @given - @charged }
