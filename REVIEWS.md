# Reviews

## 2027-01-09, at 5d89719

Two bugs, both seen in the built page in Chromium. "Tea Lawn" is the plan in TICKET.md.

### Bugs, worst first

**1. A double click on "Remove sign" also destroys sign 1.**

- Input: in a window 1366 by 768, have Tea Lawn as the workshop's plan. Add a sign on the top right plot, and another on the bottom left. With that last one chosen, double-click "Remove sign".
- Right answer: only the bottom left sign goes. Rule 9 says that removing a sign "removes its paths, and changes nothing else", and the player never chose sign 1.
- What it did: it removed the bottom left sign, and then the top left one, with its original wording, its passed wording and its path. There's no question, message or undo, and they're still gone after a reload.
- Seen with the clicks 100 to 300 ms apart, and at 1920 by 1080 too. A double tap on a phone 390 wide removed just one.

**2. A sign that starts lawful is never offered its original back.**

- Input: have this plan in My parks, with a path between signs 1 and 2. Solve it with COBALT SIGNS MUST OMIT S and NO E ON A RUBY BOARD. Sign 3 is lawful as it stands, so the gates open. Now choose sign 3, press NAVY, and swap it for BLUE.

  | Sign | Original | Passed |
  |-|-|-|
  | 1, top left, red, on the lawn | BLUE SIGNS MUST NEVER USE THE LETTER S | NAVY SIGNS MUST SKIP S |
  | 2, top middle, blue, in the pond | RED SIGNS MUST NOT USE THE LETTER E | NO E ON ANY RUBY BOARD |
  | 3, top right, red, in the flowers | NO Q ON NAVY SIGNS | NO Q ON COBALT SIGNS |

- Right answer: "Back to my lawful wording" offers NO Q ON NAVY SIGNS. README.md says: "A sign's last lawful wording is kept until its park is started over. Whenever the sign has tape on it again, the desk offers that wording back." Rule 5 relies on that too.
- What it did: the gates shut, and the desk offered only Hint and Phrasebook, also after a reload. The original isn't shown anywhere in the park. The player has to remember it, solve the sign afresh, or start over and lose the other signs. A lawful wording that's been typed on the same sign is offered back.
- No sign in the eleven starts lawful, but rule 10 allows it in any park that's built or sent.

### For the owner to decide

README.md names or allows each of these, and each was seen.

- **A friend's link stops leading to a park once it's renamed.** Open Tea Lawn's link, reword a sign, rename it Cake Walk, and open the same link again. It goes to a new Tea Lawn, No. 2, with no progress and no word about No. 1. A player who comes back by the link in a message will think that the progress is lost.
- **"Remove sign" doesn't ask, and can't be undone,** though it loses two wordings. Clearing the plan does ask.
- **Two tabs that save at the same moment can lose a change,** even in different parks, against rule 14. One was lost in 9 of 10 tries at the same instant, 2 of 10 at 5 ms apart, and none at 20 ms. Two parks that were renamed at the same instant became the same, and both stayed listed. One person could hardly do either.
- **A name can be invisible.** A lone zero-width space (U+200B) or Hangul filler (U+3164) is accepted as a name, and a link passes it on.
- **Some phrases with two readings get one.** NO E ON RED SIGNS AND ADJACENT SIGNS takes the second group to be next to the speaker, and never next to the red signs. In RED SIGNS AND BLUE SIGNS IN THE POND, only the blue ones have to be in the pond. Rule 7 doesn't list these.

### Tried, with nothing else found

- Odd wordings: letters off the ends of the alphabet, extreme lengths, singulars, pairs of groups, punctuation and Unicode spaces. The eleven parks' hints were read against their orders.
- Neighbors in all 57 ways to fill the plots, and six signs of 120 words each, with 3,607 obstacles (about 35 ms a keystroke).
- Fifteen odd names, through renaming and a link to another browser, on a phone's screen.
- Storage that's really full, blocked, or holds progress that's cut short. A page that's brought back by Back after another tab has renamed and played its park.
- Double presses where a question's yes appears under the pointer, and Back while a question is open. Neither counted as a yes.
- A renaming during a removal in another tab, three times. The park stayed removed.
