.timetable[aria-busy=true] { opacity: 0.5 }
h2:focus { outline: none }
