# Notes

## Open questions about the spec

- **How many machines is "many"?** Three. A clue that two machines have reported counts for half.
  The first laptops on a dock can't know that it's shared, so no single clue merges at all.
- **Who makes the "fresh counter"?** The agent, which counts up. It sends a random nonce too, since
  a counter alone can't tell a retry from an exact clone.
- **Where do the check-ins go that arrive between a merge and its undoing?** With the installation
  that sent them, like the earlier ones.
- **Who may call?** Agents and technicians have separate tokens. Agents are trusted to report their
  hardware honestly, so whoever has an agent's token and a machine's clues can pose as that machine.

## Rules that must always hold

1. A clue that many machines share, such as a docking station's address, never causes a merge by
   itself.
2. Each check-in belongs to exactly one machine. None is lost, changed or counted twice.
3. Undoing a merge returns every earlier check-in to its original record.
4. A clone never hides behind the original's identity by reusing its counter.
5. Only a technician can see the inventory, settle a case or undo a merge.
