# Notes

## Open questions
- When does an activity match two skills "equally"? Here, when it has as many phrases of one as of the other.
- Which of two different files for one week is right? Here neither counts until the master removes one.
- Should a week be compared with other apprentices' weeks? Here it isn't, since apprentices who work together honestly report the same work.
- Should the sheets be in German? The reports are read as German, and the sheets are in English, like the spec.

## Rules that must always hold
1. Every minute of a counted report goes to exactly one place: a skill, school, leave or the unclassified list.
2. An activity that matches two skills equally is left for me, the master, and never guessed.
3. Two files for the same week are never added together.
4. I'm shown every week that's missing and every working day that's unexplained, and none that was handed in or explained.
5. Time at school or on leave never passes for something that my workshop has taught.
6. A file or a number of hours that can't be read is shown to me, and never silently dropped.
7. The apprentices' files are never changed.
