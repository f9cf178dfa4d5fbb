// A marketplace's rules, as its JSON file gives them.
import json { Json }
import ./fees { Fee, Hundredths, Rupiah, Voucher }
import ./prices { Step }

// The limit keeps the old suggestion inside an Int.
pub type Markup = Hundredths where 0 <= it <= 1_000_000

pub data Marketplace {
  markup_percent: Markup,  // what the old shortcut adds to a target
  min_price: Rupiah = 1,
  price_step: Step = 1,
  commission: Map<Text, Fee>,            // by category
  shipping: Map<Text, Fee> = Map(),      // by program
  vouchers: Map<Text, Voucher> = Map(),  // by code
}

Marketplace is Json

// An unknown name is refused, since a misspelled cap or rate would change every price.
pub fn parse(text: Str) -> Marketplace { json.decode_strict<Marketplace>(text) }
