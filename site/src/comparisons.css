.answers li { flex-wrap: nowrap }
.answers p { overflow-wrap: anywhere }
.answers .muted { white-space: nowrap }
