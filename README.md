# Teachers' Lost Planning Time

Lays a teacher's assignments over changing bell schedules, to find the short planning periods, interrupted lunches and overlong teaching runs that the contract compensates.
