J+—«/¦bî°*I¿©†¶=¦°=ûÄ8€þøWÿ”q¬“½: 