"""The Python side of old_tutor.stet. It only translates, and the rules are in legacy/tutor.py."""

from datetime import date, timedelta

import tutor
from stet import Export, ExportedSound, Unreadable, Word

# The tutor keeps calendar dates, and the command counts days from this one.
DAY_ZERO = date(2027, 1, 3)


def listed_sounds():
    return list(tutor.SOUNDS)


def break_into_words(text):
    try:
        return [Word(word, tutor.break_word(word)) for word in tutor.words_in(text)]
    except tutor.UnreadableWord as error:
        raise Unreadable(error.word)


class Streaks:
    def __init__(self, progress):
        self.progress = progress

    @staticmethod
    def start(story_sounds, allowance):
        return Streaks(tutor.Progress(story_sounds, allowance))

    def set_allowance(self, allowance):
        self.progress.allowance = allowance

    def hear(self, word, is_right, day):
        self.progress.record(word, is_right, DAY_ZERO + timedelta(day))

    def met_sounds(self):
        return list(self.progress.streaks)

    def mastered_sounds(self):
        return self.progress.mastered_sounds()

    def due_sounds(self, day):
        return self.progress.due_sounds(DAY_ZERO + timedelta(day))

    def open_stories(self):
        return self.progress.open_stories()

    def export(self):
        sounds = [
            ExportedSound(sound, streak, (self.progress.review_dates[sound] - DAY_ZERO).days)
            for sound, streak in self.progress.streaks.items()
        ]
        return Export(sounds, self.open_stories())
