# Notes

## Open questions
The brief leaves these open. Each has the answer that the app gives today.

- **Is there one herd date, or one for each fence?** One for each fence, since a herd reaches its fences weeks apart.
- **Is an inspection's age counted to today, or to the herd's arrival?** To the arrival. With the herd due on 20 March and a limit of 14 days, a patrol counts if it's from 6 March or later. Once that date has passed, or if there's none, the age is counted to today, so a fence never stays green by itself.
- **When does a claim stop being open?** When its herder patrols it or gives it up, or a leader releases it. It doesn't run out by itself.
- **Does one server hold several groups?** No, it holds one.
- **Whose "today" is it?** Norway's and Sweden's. In Finland, the day turns at one in the morning.

## Rules that always hold
### Who may see and do what
- Nobody sees or changes anything without signing in, and only a leader's invitation gives an account.
- Every **herder** sees all the fences, patrols, claims and breaks, and everyone's name and family. They log patrols, claim stretches, report breaks and mark any break repaired.
- A **leader** does all that too. Only a leader adds or changes a fence, says when the herd is expected and how recent an inspection must be, manages accounts and sees email addresses.
- Nobody patrols, claims, reports or repairs in someone else's name.
- Only its herder or a leader removes a patrol or releases a claim. Only its reporter or a leader corrects a break, and only its repairer or a leader takes back a repair.

### The fence
- Every stretch takes the date of the latest patrol that covers it, in whatever order the trips were entered.
- A stretch is listed to claim exactly when it has no recent enough inspection and nobody has claimed it.
- Two herders never hold claims on the same piece of fence.
- A patrol never clears a break. A break is never deleted, and stays open until someone marks it repaired.
- No patrol, break or repair is dated in the future, and no repair is dated before its break was found.
- Every patrol, claim and break lies on its fence, so a fence can't be shortened or removed from under one.
