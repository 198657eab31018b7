"""The older reading tutor. It breaks words into listed sounds, and keeps streaks and review dates."""

import re
import unicodedata
from datetime import timedelta

# Each listed sound, in teaching order, with the ways to spell it.
SOUNDS = {
    "s": "s ss", "a": "a", "t": "t tt", "p": "p pp", "i": "i", "n": "n nn kn",
    "m": "m mm", "d": "d dd", "g": "g gg", "o": "o", "k": "c k ck", "e": "e",
    "u": "u", "r": "r rr wr", "h": "h", "b": "b bb", "f": "f ff ph", "l": "l ll",
    "j": "j dge", "v": "v", "w": "w wh", "x": "x", "y": "y", "z": "z zz", "qu": "qu q",
    "ch": "ch tch", "sh": "sh", "th": "th", "ng": "ng",
    "ai": "ai ay", "ee": "ee ea", "igh": "igh ie", "oa": "oa oe", "oo": "oo ew ue",
    "ar": "ar", "or": "or ore aw", "ur": "ur er ir", "ow": "ow ou", "oi": "oi oy",
}

# Common words that don't sound the way they're spelled.
TRICKY_WORDS = {
    "i": "igh", "the": "th u", "to": "t oo", "do": "d oo", "you": "y oo", "of": "o v",
    "go": "g oa", "no": "n oa", "so": "s oa", "was": "w o z", "said": "s e d", "are": "ar",
    "he": "h ee", "she": "sh ee", "we": "w ee", "me": "m ee", "be": "b ee", "they": "th ai",
    "have": "h a v", "give": "g i v", "come": "k u m", "some": "s u m", "one": "w u n",
}

LONG_VOWELS = {"a": "ai", "e": "ee", "i": "igh", "o": "oa", "u": "oo"}

# These are left out of a word, where other punctuation ends it.
APOSTROPHES = "'\u2018\u2019\u2032\uff07"

# Unicode calls these punctuation, but they're read aloud or start a title. So they stay in their
# word, which break_word then refuses.
SIGNS = "&@%＆＠％＃"

MASTERY_STREAK = 5

# The days until a sound's review, by its streak. Longer streaks use the last one.
REVIEW_DAYS = [1, 1, 1, 1, 1, 2, 2, 4, 4, 4, 7]

_SOUND_OF = {spelling: sound for sound, spellings in SOUNDS.items() for spelling in spellings.split()}
_LONGEST_SPELLING = re.compile("|".join(sorted(_SOUND_OF, key=len, reverse=True)))


class UnreadableWord(ValueError):
    """The word has a character that spells no listed sound."""

    def __init__(self, word):
        super().__init__(word)
        self.word = word


def words_in(text):
    """Returns the words in lower case, without punctuation, so "Cat!" and "cat" are one word."""
    joined = re.sub(f"[{APOSTROPHES}]", "", text.lower())
    return "".join(" " if _is_punctuation(c) else c for c in joined).split()


def _is_punctuation(character):
    return unicodedata.category(character).startswith("P") and character not in SIGNS


def break_word(word):
    """Returns the sounds of a word from words_in, in order."""
    if not re.fullmatch("[a-z]+", word):
        raise UnreadableWord(word)
    if word in TRICKY_WORDS:
        return TRICKY_WORDS[word].split()
    if silent_e := re.fullmatch("(s?qu|[^aeiou]*)([aeiou])([bdfklmnpstvz])e(s?)", word):
        start, vowel, consonant, plural = silent_e.groups()
        return _spell_out(start) + [LONG_VOWELS[vowel]] + _spell_out(consonant) + _spell_out(plural)
    if re.search("[^aeiou]y$", word):
        return _spell_out(word[:-1]) + ["ee" if re.search("[aeiou]", word) else "igh"]
    return _spell_out(word)


def _spell_out(letters):
    return [_SOUND_OF[spelling] for spelling in _LONGEST_SPELLING.findall(letters)]


class Progress:
    """One child's streaks, review dates and unlocked stories."""

    def __init__(self, story_sounds, allowance):
        self.story_sounds = [set(sounds) for sounds in story_sounds]
        self.allowance = allowance
        self.streaks = {}
        self.review_dates = {}
        self._unlocked = set()

    def record(self, word, is_right, today):
        """Adds to the streak of every sound in the word, or ends them all after a mistake."""
        for sound in dict.fromkeys(break_word(word)):
            streak = self.streaks.get(sound, 0) + 1 if is_right else 0
            self.streaks[sound] = streak
            self.review_dates[sound] = today + timedelta(REVIEW_DAYS[min(streak, len(REVIEW_DAYS) - 1)])

    def mastered_sounds(self):
        return [sound for sound, streak in self.streaks.items() if streak >= MASTERY_STREAK]

    def due_sounds(self, today):
        """Returns the sounds to review, longest overdue first."""
        due = [sound for sound, date in self.review_dates.items() if date <= today]
        return sorted(due, key=self.review_dates.get)

    def open_stories(self):
        """Unlocks the stories that have been earned, and returns the positions of all unlocked ones."""
        mastered = set(self.mastered_sounds())
        for position, sounds in enumerate(self.story_sounds):
            if len(sounds - mastered) <= self.allowance:
                self._unlocked.add(position)
        return sorted(self._unlocked)
