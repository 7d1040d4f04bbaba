# No-Claims Discount Ladder

Replays a driver's policies and claims under each insurer's own discount ladder.
