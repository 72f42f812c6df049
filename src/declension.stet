// Whether a word is a Polish form of a surname, as "nowakow" is of "nowak". Everything here is in
// small letters, without accent marks.
import unicode

// The endings that a surname takes in Polish.
const endings = """
  a e i o u y ej em im om ow ym ach ami ego emu ich imi ych ymi ostwo ostwa ostwem ostwu
  owa owe owi owy owej owie owym owego owemu owych owymi owna owne owny ownie ownom owien ownach ownami
  """

const english_plurals = "s as is"

// What the end of a name gives way to, before it takes an ending.
const root_changes: List<(Text, Text)> = [
  ("a", ""), ("e", ""), ("i", ""), ("o", ""), ("y", ""),
  // Kowalski has Kowalscy.
  ("ki", "c"), ("ka", "c"),
  // Nowakowa is Nowak's wife, and Nowakówna is his daughter.
  ("owa", ""), ("owna", ""),
  // For Zaręba they're Zarębina and Zarębianka, and for Sroka, Sroczyna and Sroczanka.
  ("a", "in"), ("a", "iank"), ("a", "yn"), ("a", "ank"),
  ("ta", "cin"), ("ta", "ciank"), ("da", "dzin"), ("da", "dziank"), ("ra", "rzyn"), ("ra", "rzank"),
  ("ka", "czyn"), ("ka", "czank"), ("ga", "zyn"), ("ga", "zank"), ("cha", "szyn"), ("cha", "szank"),
]

// How the last sounds of a root change in front of an ending.
const sound_changes: List<(Text, Text)> = [
  // A vowel drops out: Dudka, Wróbla, Niemca, Stycznia, Bobra, Lwa.
  ("ek", "k"), ("el", "l"), ("ec", "c"), ("en", "n"), ("er", "r"), ("ew", "w"),
  ("iek", "k"), ("iel", "l"), ("iec", "c"), ("ien", "n"), ("ier", "r"), ("iol", "l"),
  // The consonant before it may harden: Orła, Marca, Kotła, Kwietnia, Grudnia.
  ("rzel", "rl"), ("rzec", "rc"), ("ciol", "tl"), ("cien", "tn"), ("dzien", "dn"),
  // Ą becomes Ę: Gołębia, Księdza.
  ("ab", "eb"), ("ad", "ed"), ("adz", "edz"), ("ag", "eg"), ("az", "ez"),
  // The last consonant softens: Kocie, Dudzie, Mazurze, Sroce, Nodze, Musze, Cisi.
  ("t", "ci"), ("d", "dzi"), ("r", "rze"), ("r", "rzy"), ("k", "ce"), ("g", "dze"), ("g", "dzy"),
  ("ch", "sze"), ("ch", "si"),
  // The vowel may change with it: Kwiecie, Sąsiedzie, Gwieździe, Weseli, Bobrze.
  ("iat", "ieci"), ("iad", "iedzi"), ("iazd", "iezdzi"), ("ol", "eli"), ("er", "rze"),
]

// What any form of this name may begin with. Some of these aren't Polish. That does no harm, since
// nobody writes them.
pub fn stems_of(name: Str) -> List<Text> {
  roots = bases_of(name).flat_map(base => variants(base, root_changes))
  roots.flat_map(root => variants(root, sound_changes))
}

pub fn is_form_of(word: Str, stem: Str) -> Bool {
  ending = word.strip_prefix(stem) else return false
  ending.is_empty() or is_ending(ending) or unicode.words(english_plurals).has(ending)
}

// After a soft consonant, a K or a G, the ending begins with an I: Łosiów, Wójcikiem.
fn is_ending(letters: Str) -> Bool {
  known = unicode.words(endings)
  known.has(letters) or (letters.strip_prefix("i") is some(rest) and known.has(rest))
}

// A family gives the name as it's carved, which may be a form itself: Nowaków, Kowalskich, Dudkowa.
// This returns the name, and each one that it could be a form of.
fn bases_of(name: Str) -> List<Text> {
  // Some of the sound changes include their ending.
  var roots = variants(name, undone(sound_changes)).filter(root => root != name), stem = ""
  for letter in name.chars {
    if is_ending(name[stem.size..]) { roots.append(variants(stem, undone(sound_changes))) }
    stem.push_char(letter)
  }

  // Too many ordinary words would be forms of a shorter root.
  roots.retain(root => root.char_count() > 2)
  [Text(name)] + roots.flat_map(root => variants(root, undone(root_changes)))
}

fn undone(changes: [(Text, Text)]) -> List<(Text, Text)> {
  changes.map(((before, after)) => (after, before))
}

// Returns `word`, and what each change that fits its end makes of it.
fn variants(word: Str, changes: [(Text, Text)]) -> List<Text> {
  var found: List<Text> = [word]
  for (ending, replacement) in changes {
    start = word.strip_suffix(ending) else continue
    variant = "{start}{replacement}"
    if variant.size > 1 { found.push(variant) }
  }

  found
}
