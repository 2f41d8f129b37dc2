<style>
text { font-family: Helvetica, Arial, "Liberation Sans", sans-serif; fill: #1f2933 }
.bold { font-weight: bold }
.muted, .membership { fill: #5f6b76 }
.page { fill: #fcfbf8 }
.lane { fill: #f1efe9 }
.lane.shared { fill: #e6edf6 }
.lane.other { fill: none; stroke: #e0ddd4 }

.paper { fill: #fff }
.outline { fill: none; stroke-width: 1.5 }
.icon { fill: none; stroke: #4a5560; stroke-width: 1.8; stroke-linecap: round; stroke-linejoin: round }
.standing .outline { stroke: #24476b }
.standing .band { fill: #24476b }
.standing .icon { stroke: #fff }
.standing .status { fill: #fff }
.answered .paper { fill: #f6f5f2 }
.answered .outline { stroke: #b9bcbf }
.answered .band { fill: #dddedd }
.answered .status, .answered .note { fill: #4a5560 }
.answered .words { fill: #66707a }
.unresolved .paper { fill: #fffaeb }
.unresolved .outline { stroke: #b7800f; stroke-dasharray: 6 3 }
.unresolved .band { fill: #f8d98a }
.unresolved .icon { stroke: #6b4700 }
.unresolved .status, .unresolved .note { fill: #6b4700 }

.supports { color: #13795b }
.challenges { color: #c8401e }
.supports.answered { color: #8fb8a9 }
.challenges.answered { color: #dba493 }
.line, .bracket, .casing, .plus { fill: none; stroke: currentColor; stroke-width: 2 }
.bracket { stroke-width: 4 }
.casing { stroke: #f1efe9; stroke-width: 7 }
.legend .casing { display: none }
.unresolved .line, .unresolved .bracket { stroke-dasharray: 8 4 }
.answered .line, .answered .bracket { stroke-dasharray: 0.1 5; stroke-linecap: round; stroke-width: 2.6 }
.answered .bracket { stroke-width: 3.6 }
.tip, .joint, .stud { fill: currentColor }
.plus { stroke: #fff }
.ring { fill: none; stroke: currentColor; stroke-width: 2 }
</style>
