form { max-width: none }
textarea { min-height: 0 }
