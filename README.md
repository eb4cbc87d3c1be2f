# Ready to Call the Race

Tells a newsroom when election returns meet its standard for naming a winner or a runoff.
SPEC.md has the brief, and NOTES.md the rules that must hold.
