.list p { margin: 0 }
.alert:focus { outline: none }
