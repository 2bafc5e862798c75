.alert { margin: 0 0 12px; }
.spent { visibility: hidden; }
