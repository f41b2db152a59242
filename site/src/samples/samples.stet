// The screens that a first visit shows. Their Arabic editions have the usual mistakes.
import ../formats/matching { pair_up }
import ../formats/outline { parse }
import ../rules/review { Review }

const wallet_source: Str = embed "wallet.en.txt"
const wallet_arabic: Str = embed "wallet.ar.txt"
const sign_in_source: Str = embed "sign_in.en.txt"
const sign_in_arabic: Str = embed "sign_in.ar.txt"
const player_source: Str = embed "player.en.txt"
const player_arabic: Str = embed "player.ar.txt"

pub fn all() -> List<Review> {
  [
    load(wallet_source, wallet_arabic),
    load(sign_in_source, sign_in_arabic),
    load(player_source, player_arabic),
  ]
}

fn load(source: Str, arabic: Str) -> Review {
  Review(pair_up(parse(source), parse(arabic))) catch _ { panic("the samples are well formed") }
}
