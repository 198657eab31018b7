"""The older reading tutor."""

import re
import unicodedata

# Each listed sound, in teaching order, with the ways to spell it.
SOUNDS = {
    "s": "s ss", "a": "a", "t": "t tt", "p": "p pp", "i": "i", "n": "n nn kn",
    "m": "m mm", "d": "d dd", "g": "g gg", "o": "o", "k": "c k ck", "e": "e",
    "u": "u", "r": "r rr wr", "h": "h", "b": "b bb", "f": "f ff ph", "l": "l ll",
    "j": "j dge", "v": "v", "w": "w wh", "x": "x", "y": "y", "z": "z zz", "qu": "qu q",
    "ch": "ch tch", "sh": "sh", "th": "th", "ng": "ng",
    "ai": "ai ay", "ee": "ee ea", "igh": "igh ie", "oa": "oa oe", "oo": "oo ew ue",
    "ar": "ar", "or": "or ore aw", "ur": "ur er ir", "ow": "ow ou", "oi": "oi oy",
}

# Common words that don't sound the way they're spelled.
TRICKY_WORDS = {
    "i": "igh", "the": "th u", "to": "t oo", "do": "d oo", "you": "y oo", "of": "o v",
    "go": "g oa", "no": "n oa", "so": "s oa", "was": "w o z", "said": "s e d", "are": "ar",
    "he": "h ee", "she": "sh ee", "we": "w ee", "me": "m ee", "be": "b ee", "they": "th ai",
    "have": "h a v", "give": "g i v", "come": "k u m", "some": "s u m", "one": "w u n",
}

LONG_VOWELS = {"a": "ai", "e": "ee", "i": "igh", "o": "oa", "u": "oo"}

_SOUND_OF = {spelling: sound for sound, spellings in SOUNDS.items() for spelling in spellings.split()}
_LONGEST_SPELLING = re.compile("|".join(sorted(_SOUND_OF, key=len, reverse=True)))


class UnreadableWord(ValueError):
    """The word has a character that spells no listed sound."""

    def __init__(self, word):
        super().__init__(word)
        self.word = word


def words_in(text):
    """Returns the words in lower case, without punctuation, so "Cat!" and "cat" are one word."""
    joined = re.sub("['’]", "", text.lower())
    return "".join(" " if unicodedata.category(c).startswith("P") else c for c in joined).split()


def break_word(word):
    """Returns the sounds of a word from words_in, in order."""
    if not re.fullmatch("[a-z]+", word):
        raise UnreadableWord(word)
    if word in TRICKY_WORDS:
        return TRICKY_WORDS[word].split()
    if silent_e := re.fullmatch("(s?qu|[^aeiou]*)([aeiou])([bdfklmnpstvz])e(s?)", word):
        start, vowel, consonant, plural = silent_e.groups()
        return _spell_out(start) + [LONG_VOWELS[vowel]] + _spell_out(consonant) + _spell_out(plural)
    if re.search("[^aeiou]y$", word):
        return _spell_out(word[:-1]) + ["ee" if re.search("[aeiou]", word) else "igh"]
    return _spell_out(word)


def _spell_out(letters):
    return [_SOUND_OF[spelling] for spelling in _LONGEST_SPELLING.findall(letters)]
