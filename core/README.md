# A map of core/

Each call in ../lineage.stet goes through the files below, roughly from top to bottom. Nothing after
numbering.stet sees a caller's part number. proofs/ has the lemmas for the file of the same name.

| Job | File | What it does |
|-|-|-|
| Record | report | Checks a step's events. |
| | numbering | Turns part numbers into nodes, and back. |
| | ancestry | Holds the family tree, with the help of offspring, old_hints and digest. |
| Select | route | Reduces a part's ancestry to its origins and the choices at its splits. |
| | clues | Holds the hints, and the lineup for a tie. |
| | sources | Selects and resolves a generated part's sources. directory makes that quick. |
| Find candidates | lookup | Resolves one route, by way of all that follows. |
| | origins | Finds where the route starts now. shares and twins sort out the matches. |
| | search | Follows the route. It keeps a trail for each node, and returns findings. |
| Choose | matching | Turns findings and clues into an answer. |
| | look_alikes | Puts each look-alike's pieces back together. |
| | hint_rules | Says when hints count, when a fit is enough and when a loss stands. |
| | ties | Breaks a tie by past steps. old_ties does so for the first three releases. |
| | coverage | Says whether an answer holds more or less than the part, in the terms of extent. |
| | resolving | Puts the answer in the caller's numbers. It's a part of ../lineage.stet. |
| Update | updating | Decides what replaces a reference. It's a part of ../lineage.stet too. |
| | outline | Tells whether two references name the same thing. |
| | memory | Carries look-alikes over from one reference to another. |

## Words

| Word | Meaning |
|-|-|
| node | One state of a part. Each change, split or merge makes new nodes. |
| kind | A step's name and a role. |
| the selection | What the selected part was made of, wherever that is now. |
| horizon | The first step that a search ignores. |
| fork | A choice on a route, among a step's new parts or a split's pieces. |
| cut | A split at which the route doesn't say which one role to take. |
| candidate | A node that exists at the horizon, and that the route leads to. |
| look-alikes | Siblings that the route can't tell apart, and what became of each. |
| twins | Look-alikes with the same ancestry and hints. ../README.md calls them exact. |
| rival | A look-alike that fits the selected part's hints, or once did. |
| tie | A selection that its hints didn't single out. Its lineup sums up the look-alikes. |
| offcut | A piece that may hold none of the selection, even if what was split held some. |
| stand-in | A piece of a split that no longer has the route's role. |
| stranger | A node that's off the route, but was merged with one that's on it. |
| match | A part that's now generated in the right role, from the answers for the sources. |
| share | The matches for one piece or candidate of a source. Hints only choose within one. |
| alternative | A share's matches for one of the twins that a source may be. |
| batch | An alternative's matches that have exactly the same sources. |
| extent | Whether a node holds more or less than the part that it stands for. |
