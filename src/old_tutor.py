"""The Python side of old_tutor.stet. It only translates, and the rules are in legacy/tutor.py."""

import tutor
from stet import Unreadable, Word


def break_into_words(text):
    try:
        return [Word(word, tutor.break_word(word)) for word in tutor.words_in(text)]
    except tutor.UnreadableWord as error:
        raise Unreadable(error.word)
