// Makes up lot titles of about 20 to 130 bytes, which mix a few hundred common words with a long
// tail of makers, places, dates and sizes. A few have accents, or are all in capitals.
//
// The benchmark, the demo and the tests all use these. If the titles changed, the benchmark's
// figures couldn't be compared with earlier ones, so test/million.stet checks that they haven't.
import random { Rng }

const openings = choices("A|A|A|A|An unusual|A pair of|A pair of|Two|A set of four|A fine|A large")

const periods = choices(
  "George I|George II|George III|George IV|Regency|William IV|Victorian|Edwardian|Queen Anne|"
    + "Louis XV|Louis XVI|Empire|Art Deco|Art Nouveau|Arts and Crafts|Meiji|Qing dynasty|Dutch|"
    + "Biedermeier|Sèvres style|Venetian|French|Italian|Chinese export|Japanese|Scottish|Irish|"
    + "Continental|19th century|early 20th century|mid-century|Jacobean|Baroque|Rococo|Persian"
)

const materials = choices(
  "mahogany|silver|oak|walnut|porcelain|bronze|rosewood|brass|giltwood|satinwood|silver-gilt|"
    + "ormolu-mounted|cloisonné|cut glass|marble|lacquer|pewter|elm|pine|ebonised|enamel|copper|"
    + "stoneware|earthenware|creamware|marquetry|cast iron|leather|jade|gold|terracotta|yew|teak|"
    + "papier-mâché|alabaster|tortoiseshell|blue and white|famille rose|painted|embroidered silk"
)

const objects = choices(
  "side table|vase|armchair|chest of drawers|mirror|bowl|dining chair|bookcase|candlestick|"
    + "longcase clock|tea caddy|writing desk|snuff box|tureen|inkstand|barometer|jardinière|salver|"
    + "card table|figure of a horse|wine cooler|lamp|stool|cabinet|teapot|charger|jug|tankard|sofa|"
    + "bureau|commode|wardrobe|dresser|decanter|chandelier|mantel clock|pocket watch|brooch|ring|"
    + "necklace|tray|screen|bust|plaque|coffer|settle|sideboard|étagère|punch ladle|sugar basket|"
    + "coffee pot|cream jug|goblet|casket|globe|telescope|sampler|rug|wall sconce|fender|easel"
)

const details = choices(
  "with cabriole legs|with later additions|inlaid with boxwood|on a turned base|and cover|"
    + "with pierced gallery|carved with acanthus|engraved with a crest|decorated with flowers|"
    + "on bracket feet|in a fitted case|of baluster form|with scroll handles|(restored)|and stand|"
    + "signed and dated|with impressed marks|set with garnets|in the Gothic manner|(some damage)"
)

const credits = choices("by|by|by|attributed to|after|retailed by|stamped|in the manner of")
const firms = choices(" & Sons| & Co.| Ltd| Frères| Bros")
const extents = choices("high|wide|long|diameter|deep")

const starts = choices(
  "Ash|Black|Brad|Chip|Dun|Fair|Gil|Hep|Kings|Lang|Mar|Pem|Sher|Thorn|Al|Bel|Cor|Dav|Ed|Fitz|Gar|"
    + "Hol|Ing|Jac|Kauf|Lal|Mac|Nor|Os|Pet|Quin|Ros|Stan|Tif|Ul|Van|Wedg|Yar|Zim|Mül|Lé|Bjør|Schön"
)

const middles = choices("|||||a|e|i|o|en|er|in|ing|el|an|is|ber|ma|li|to|ken|der")

const ends = choices(
  "ton|bury|by|croft|dale|field|ford|ley|low|more|ridge|stone|well|worth|son|mann|ini|ier|eau|ot|"
    + "ski|berg|wood|ham|wick|ard|etti|ov|ez|que|stein|gaard|ault|ers|itz|mouth|chester|ville"
)

type Names { makers: List<Text>, places: List<Text> }

fn choices(text: Str) -> List<Text> { text.split('|').map(choice => "{choice}") }

// The same seed always gives the same titles.
pub fn titles(count: Size, seed: Int) -> List<Text> {
  var rng = random.new(seed)
  names = Names {
    makers: List.filled_by(6000, _ => maker(edit rng)),
    places: List.filled_by(2000, _ => name(edit rng)),
  }

  List.filled_by(count, _ => title(names, edit rng))
}

fn name(edit rng: Rng) -> Text {
  [starts, middles, ends].map(parts => parts[rng.below(parts.size)]).join("")
}

fn maker(edit rng: Rng) -> Text {
  var text = name(edit rng)
  if rng.chance(0.3) { text = "{Char(u8('A' + rng.below(26)))}. {text}" }
  if rng.chance(0.15) { text.add(pick(firms, edit rng)) }
  text
}

fn title(names: Names, edit rng: Rng) -> Text {
  var text = "{pick(openings, edit rng)} "
  if rng.chance(0.8) { text.add("{pick(periods, edit rng)} ") }
  text.add("{pick(materials, edit rng)} {pick(objects, edit rng)}")
  if rng.chance(0.2) { text.add(" {pick(details, edit rng)}") }
  if rng.chance(0.4) {
    text.add(", {pick(credits, edit rng)} {pick(names.makers, edit rng)}")
  }

  if rng.chance(0.35) { text.add(", {pick(names.places, edit rng)}") }
  if rng.chance(0.55) { text.add(", circa {1650 + rng.below(330)}") }
  if rng.chance(0.25) {
    text.add(", {5 + rng.below(240)}cm {pick(extents, edit rng)}")
  }

  if text.size < 20 { text.add(", {pick(names.places, edit rng)}") }
  if rng.chance(0.03) { text.upper_ascii() } else { text }
}

// Favors the early words, and leaves a long tail.
fn pick(words: [Text], edit rng: Rng) -> Str { words[rng.below(1 + rng.below(words.size))] }
