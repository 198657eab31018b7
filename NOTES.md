# Notes

## Open questions
- **Should an old streak count as mastery after the handover?** The old tutor doesn't record which
  words made a streak, so it may be one word repeated in one sitting. Decided: no. It gives a head
  start, and the child confirms the sound by reading. New stories can pause for a few days meanwhile.
- **How many unmastered sounds are allowed?** The spec gives no number. Decided: 2, or `--allow N`.
  A story that was already open stays open even if it has more.
- **What is a sitting?** Decided: all of one day's reading, so reopening the app doesn't start another.

## Rules that must always hold
1. The handover never locks a story that my child had open, and nothing locks it later.
2. A newly offered story has no more unmastered sounds than are allowed.
3. Repeating one word in a single sitting can't establish mastery by itself, even if the repeating
   was done under the old tutor.
4. A mistake is put down to one sound of the misread word, and costs no other sound its mastery.
5. A story that my child is ready for isn't held back.
