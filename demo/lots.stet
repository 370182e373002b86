// Makes up lot titles, for the demo and the tests.
import random { Rng }

const quantities = choices("A|A|A|A|A pair of|A pair of|A set of four|A set of six|A fine|A rare")

const periods = choices(
  "George II|George III|Regency|William IV|Victorian|Edwardian|Louis XVI|"
    + "Art Deco|Art Nouveau|Arts and Crafts|Meiji|Qing dynasty|Biedermeier|Sèvres style|Venetian"
)

const materials = choices(
  "mahogany|mahogany|walnut|oak|rosewood|satinwood|giltwood|silver|bronze|"
    + "silver-gilt|brass|ormolu-mounted|porcelain|cloisonné|cut glass|marble|lacquer|pewter"
)

const objects = choices(
  "chest of drawers|side table|dining chair|armchair|bookcase|mirror|vase|"
    + "longcase clock|candlestick|tea caddy|writing desk|snuff box|tureen|inkstand|barometer|bowl|"
    + "jardinière|card table|figure of a horse|wine cooler|salver|lamp|stool|cabinet|teapot"
)

const details = choices(
  "with cabriole legs|with later additions|inlaid with boxwood|restored|"
    + "on a turned base|with pierced gallery|carved with acanthus|engraved with a crest"
)

const name_starts = choices("Ash|Black|Brad|Chip|Dun|Fair|Gill|Hep|Kings|Lang|Mar|Pem|Sher|Thorn")
const name_ends = choices("aton|bury|by|croft|dale|field|ford|ley|low|more|ridge|stone|well|worth")
const towns = choices("London|London|Birmingham|Sheffield|Edinburgh|Dublin|Paris|Vienna|Kyoto")

fn choices(text: Str) -> List<Text> { text.split('|').map(choice => "{choice}") }

// The same seed always gives the same titles.
pub fn titles(count: Size, seed: Int) -> List<Text> {
  var rng = random.new(seed)
  List.filled_by(count, _ => title(edit rng))
}

fn title(edit rng: Rng) -> Text {
  var text = "{pick(quantities, edit rng)} "
  if rng.chance(0.8) { text.add("{pick(periods, edit rng)} ") }
  text.add("{pick(materials, edit rng)} {pick(objects, edit rng)}")
  if rng.chance(0.25) { text.add(" {pick(details, edit rng)}") }
  if rng.chance(0.3) {
    text.add(", by {pick(name_starts, edit rng)}{pick(name_ends, edit rng)}")
  }

  if rng.chance(0.2) { text.add(", {pick(towns, edit rng)}") }
  if rng.chance(0.6) { text.add(", circa {1700 + 5 * rng.below(54)}") }
  if rng.chance(0.3) { text.add(", {8 + rng.below(220)}cm high") }
  text
}

fn pick(words: [Text], edit rng: Rng) -> Str { words[rng.below(words.size)] }
