A B C D E F G
|                                                                                                 |
|    ▄         ▄▄▄▄▄            ▄▄▄▄▄      ▄▄▄▄▄         ▄▄▄▄▄▄        ▄▄▄▄▄▄           ▄▄▄▄▄     |
|   █▀█        █   ▀█         ▄▀▀   ▀▀     █    ▀█▄      █             █              ▄▀▀   ▀▀    |
|  ▄█ █▄       █  ▄▄▀        █▀            █      █      █             █             █▀           |
| ▄█   █▄      █▀▀▀▀█        █             █      █      █▀▀▀▀▀        █▀▀▀▀▀        █     ▀▀█▄   |
| █▀▀▀▀▀█      █    ██       ▀█            █     ▄█      █             █             ▀█      ██   |
|█▀     ▀█     █▄▄▄▄▀          ▀█▄▄▄█▀     █▄▄▄▄▀▀       █▄▄▄▄▄        █               ▀█▄▄▄█▀    |
|                                                                                                 |
|                                                                                                 |

H I J K L M N
|                                                                                                 |
|▄      ▄      ▄                 ▄         ▄     ▄       ▄              ▄       ▄    ▄      ▄     |
|█      █      █                 █         █   ▄▀        █             ██▄     ██    ██▄    █     |
|█      █      █                 █         █▄█▀          █             █ █▄   █▀█    █ ▀▄   █     |
|█▀▀▀▀▀▀█      █                 █         █▀▀█▄         █             █  █▄ █▀ █    █  ▀█▄ █     |
|█      █      █             ▄   █         █   ▀▄        █             █   ██▀  █    █    ▀▄█     |
|█      █      █             ▀█▄▄▀         █    ▀█       █▄▄▄▄▄        █    ▀   █    █     ▀█     |
|                                                                                                 |
|                                                                                                 |

O P Q R S T U
|                                                                                                 |
|   ▄▄▄▄▄      ▄▄▄▄▄            ▄▄▄▄▄      ▄▄▄▄▄          ▄▄▄▄         ▄▄▄▄▄▄▄▄      ▄      ▄     |
| ▄▀▀   ▀█▄    █   ▀█         ▄▀▀   ▀█▄    █   ▀█        █▀   ▀           ██         █      █     |
|█▀       █▄   █    █        █▀       █▄   █    █        ▀▄               ██         █      █     |
|█        ▄█   █▀▀▀▀▀        █        ▄█   █▀▀█▀           ▀▀▀▄           ██         █      █     |
|▀█      ▄█    █             ▀█    █▄▄█    █   █▄        ▄    ██          ██         █     ▄█     |
|  ▀█▄▄▄█▀     █               ▀█▄▄▄██▄    █    ▀▄       ▀█▄▄▄▀           ██          ▀▄▄▄█▀      |
|                                      ▀                                                          |
|                                                                                                 |

V W X Y Z Æ Œ
|                                                                                                 |
|▄       ▄     ▄     ▄     ▄ ▄     ▄▄      ▄      ▄      ▄▄▄▄▄▄▄            ▄▄▄▄▄▄▄     ▄▄▄▄▄▄▄▄▄ |
|▀█     █▀     █▄   ▄█▄   █▀  █▄  ▄▀       ▀█    █▀           ▄▀           ▄██        ▄▀▀  █      |
| █▄   ▄▀       █   █ █   █    ▀▄█▀          █▄▄█            █▀           ▄█ █       █▀    █      |
|  █  ▄█        ▀█ █▀ ▀▄ █     ▄██            ██           ▄█            ▄▀  █▀▀▀▀   █     █▀▀▀▀▀ |
|   █ █          █▄█   █▄█    ▄█  █▄          ██          ▄▀            ▄▀▀▀▀█       ▀█    █      |
|   ▀█            █    ▀█    █▀    ▀▄         ██         ██▄▄▄▄▄▄      █▀    █▄▄▄▄▄    ▀█▄▄█▄▄▄▄▄ |
|                                                                                                 |
|                                                                                                 |

Ø Ł a b c d e
|                                                                                                 |
|   ▄▄▄▄▄ ▄     ▄                          ▄                                 ▄                    |
| ▄▀▀   ██▄     █                          █                                 █                    |
|█▀   ▄█▀ █▄    █▄▄▄          ▄▀▀▀▄█       █▄▀▀▀▄         ▄▀▀▀█▄        ▄▀▀▀▄█        ▄▀▀▀█▄      |
|█   ▄▀   ▄█   ▄█▀           █     █       █     █       █             █     █       █▄▄▄▄▄█      |
|▀█▄█    ▄█     █            █     █       █     █       █             █     █       █            |
| █▀█▄▄▄█▀      █▄▄▄▄▄        ▀▄▄▄▀█       █▀▄▄▄▀         ▀▄▄▄█▀        ▀▄▄▄▀█        ▀▄▄▄█▀      |
|                                                                                                 |
|                                                                                                 |

f g h i ı j k
|                                                                                                 |
|  ▄▄▄                       ▄             ▄                             ▄           ▄            |
| ▄▀                         █             ▀                             ▀           █            |
|▀█▀▀▀          ▄▀▀▀▄█       ██▀▀█▄        █             █               █           █  ▄█▀       |
| █            █     █       █    █        █             █               █           █▄█▀         |
| █            █     █       █    █        █             █               █           █▀▀█▄        |
| █             ▀▄▄▄▀█       █    █        █             █               █           █   ▀▄       |
|               ▄   ▄█                                                  ▄█                        |
|                ▀▀▀▀                                                  ▀▀                         |

l m n o p q r
|                                                                                                 |
|▄                                                                                                |
|█                                                                                                |
|█             ██▀▀▄█▀▀█▄    ██▀▀█▄         ▄▀▀▀█▄       █▄▀▀▀▄         ▄▀▀▀▄█       ██▀▀▀        |
|█             █   █▀   █    █    █        █     █▄      █     █       █     █       █            |
|█             █   █    █    █    █        █     █▀      █     █       █     █       █            |
|▀▄▄           █   █    █    █    █         ▀▄▄▄█▀       █▀▄▄▄▀         ▀▄▄▄▀█       █            |
|                                                        █                   █                    |
|                                                        ▀                   ▀                    |

s t u v w x y
|                                                                                                 |
|                                                                                                 |
|               █                                                                                 |
|▄▀▀▀▄         ▀█▀▀▀         █    █        █▄   ▄█       █   ██   █    ▀▄  ▄█        █▄   ▄█      |
|█▄▄            █            █    █         █  ▄█         █ ▄██▄ █      ▀█▄▀          █   █       |
|   ▀█          █            █    █          █ █          █▄█  █▄█      ▄█▀▄           █ █        |
|▀▄▄▄▀          ▀█▄▄         ▀█▄▄██          ▀█            █▀  ▀█      ▄▀  ▀█          ▀█▀        |
|                                                                                      █▀         |
|                                                                                    ▀▀▀          |

z æ œ ø ł ß 0
|                                                                                                 |
|                                                         ▄             ▄▄▄▄           ▄▄▄        |
|                                                         █            █▀  ▀█         █▀  █▄      |
|▀▀▀▀█▀         ▄▀▀██▄█▀▀▄    ▄▀▀▀▄ ▄▀▀▀▄   ▄▀▀▀██        █▄▄          █ ▄▄█▀        █     █      |
|   █▀         █    ██▄▄▄▄█  █     █▄▄▄▄██ █  ▄█▀█▄      ██            █   ▀█        █     █      |
| ▄█           █    ██       █     █       █ ▄▀  █▀       █            █    █▀       ▀▄   ▄█      |
|▄█▄▄▄▄         ▀▄▄██▀█▄▄▀    ▀▄▄▄▀ ▀▄▄▄▀  ▄▀▄▄▄█▀        ▀█▄          █ ▄▄█▀         ▀█▄▄▀       |
|                                                                                                 |
|                                                                                                 |

1 2 3 4 5 6 7
|                                                                                                 |
|  ▄▄            ▄▄▄          ▄▄▄▄              ▄         ▄▄▄▄▄            ▄         ▄▄▄▄▄▄▄      |
|▄▀██          ▄▀   █▄       ▀▀  ▀█           ▄██         █               █▀              █▀      |
|  ██               █▀           ▄█          ▄▀ █         █▄▄▄▄         ▄█▄▄             ▄▀       |
|  ██             ▄█▀           ▀▀█         █▀  █             ▀▄       ▄▀   ▀▄          ▄█        |
|  ██            █▀          ▄    ▄█       ▀▀▀▀▀█▀▀      ▄    ▄█       █     █          █         |
|  ██          ▄█▄▄▄▄▄       ▀█▄▄▄▀             █        ▀█▄▄▄▀         ▀▄▄▄▀          █          |
|                                                                                                 |
|                                                                                                 |

8 9 . , : ; !
|                                                                                                 |
|  ▄▄▄           ▄▄▄                                                                 ▄            |
|▄█   █        ▄▀   ▀▄                                                               █            |
| █▄ ▄█        █     █                                   ▄             ▄▄            █            |
|▄█▀▀▀█▄        ▀▄▄▄█                                                                █            |
|█     █          ▄▀                                                                 ▀            |
|▀█▄▄▄▀          █▀          ▄             ▄█            ▄             ▄█            ▄            |
|                                          █                           █                          |
|                                                                                                 |

¡ ? ¿ ' ‘ ’ "
|                                                                                                 |
|               ▄▄▄▄                       ▄             ▄              ▄            ▄ ▄          |
|              █▀  ▀▄                      █             ▀▄            █             █ █          |
|▀                 █▀          ▀▀                                                                 |
|▄               ▄█            ▄                                                                  |
|█               ▀             █                                                                  |
|█               ▄▄          ▄▀                                                                   |
|█                           █▄  ▄█                                                               |
|▀                            ▀▀▀▀                                                                |

“ ” « » - – —
|                                                                                                 |
|▄ ▄            ▄ ▄                                                                               |
|▀▄▀▄          █ █                                                                                |
|                              ▄ ▄         ▄ ▄▄                                                   |
|                            ▄▀▄█▀          ▀▄▀█         ▄▄▄▄          ▄▄▄▄▄▄▄       ▄▄▄▄▄▄▄▄▄▄▄  |
|                            ▀█▄▀▄         ▄███▀                                                  |
|                                                                                                 |
|                                                                                                 |
|                                                                                                 |

… · • ° / ( )
|                                                                                                 |
|                                           ▄▄               ▄           ▄           ▄            |
|                                          █ ▄█             █▀          █▀           ▀█           |
|                             ▄             ▀▀             ▄█          █▀             ▀█          |
|              ▀             ██                           ▄█           █               █          |
|                                                         █            █               █          |
|▄  ▄  ▄                                                 █▀             █             █           |
|                                                                       ▀█           █▀           |
|                                                                                                 |

+ = # & ♥ ★ ∞
|                                                                                                 |
|                               ▄  ▄         ▄▄▄                            ▄                     |
|                              ▄█ █▀        █▀  █        ▄▀▀▀██▀▀▀▄        ██▄                    |
|   █          ▄▄▄▄▄▄        ▀▀█▀▀█▀▀       ▀█▄█▀        █        █    ▄▄▄▄█ █▄▄▄▄   ▄█▀▀█▄ ▄▀▀▀█ |
|▀▀▀█▀▀▀                       █  █        ▄█▀▀█  ▄       █▄    ▄█      ▀▀▄   █▀     █    ██▄   ▄█|
|   █          ▀▀▀▀▀▀        ▀▀█▀██▀▀      █    ██         ▀█  █▀        ██▄█▄█       ▀██▀  ▀▀▄█▀ |
|                             █▀ █         ▀█▄▄█▀▀█          ▀▀          █▀   ▀█                  |
|                                                                                                 |
|                                                                                                 |

ù ú û ũ ū ŭ ü
|                                                                                                 |
|  ▄              ▄▄           ▄▄           ▄▄  ▄                       ▄  ▄                      |
|   █            █▀           █▀▀█          ▀ ▀▀          ▀▀▀▀▀         ▀▀█▀          ▀▀ ▀        |
|█    █        █    █        █    █        █    █        █    █        █    █        █    █       |
|█    █        █    █        █    █        █    █        █    █        █    █        █    █       |
|█    █        █    █        █    █        █    █        █    █        █    █        █    █       |
|▀█▄▄██        ▀█▄▄██        ▀█▄▄██        ▀█▄▄██        ▀█▄▄██        ▀█▄▄██        ▀█▄▄██       |
|                                                                                                 |
|                                                                                                 |

ů ű ǔ u̇ É í Ș
|                                                          ▄█▀                                    |
|  ▄▄▄           ▄ ▄▄         ▄  ▄                       ▄▄█▄▄▄         ▄▄            ▄▄▄▄        |
|  ██▀          █▀▄▀           ▀█▀           ▀▀          █             █▀            █▀   ▀       |
|█    █        █    █        █    █        █    █        █              █            ▀▄           |
|█    █        █    █        █    █        █    █        █▀▀▀▀▀         █              ▀▀▀▄       |
|█    █        █    █        █    █        █    █        █              █            ▄    ██      |
|▀█▄▄██        ▀█▄▄██        ▀█▄▄██        ▀█▄▄██        █▄▄▄▄▄         █            ▀█▄▄▄▀       |
|                                                                                       █         |
|                                                                                      ▀          |

ș Ț ț Ç ç Ş ş
|                                                                                                 |
|              ▄▄▄▄▄▄▄▄                       ▄▄▄▄▄                     ▄▄▄▄                      |
|                 ██          █             ▄▀▀   ▀▀                   █▀   ▀                     |
|▄▀▀▀▄            ██         ▀█▀▀▀         █▀             ▄▀▀▀█▄       ▀▄            ▄▀▀▀▄        |
|█▄▄              ██          █            █             █               ▀▀▀▄        █▄▄          |
|   ▀█            ██          █            ▀█            █             ▄    ██          ▀█        |
|▀▄▄▄▀            ██          ▀█▄▄           ▀█▄▄▄█▀      ▀▄▄▄█▀       ▀█▄▄▄▀        ▀▄▄▄▀        |
|  █              ▄█           █               ▀█▄          ▀█            ▀█           ▀█         |
|  ▀              ▀           ▀▀               ▀▀          ▀▀▀           ▀▀▀           ▀▀         |

Ą ą Ę ę
|                                                       |
|    ▄                       ▄▄▄▄▄▄                     |
|   █▀█                      █                          |
|  ▄█ █▄        ▄▀▀▀▄█       █              ▄▀▀▀█▄      |
| ▄█   █▄      █     █       █▀▀▀▀▀        █▄▄▄▄▄█      |
| █▀▀▀▀▀█      █     █       █             █            |
|█▀     ▀█      ▀▄▄▄▀█       █▄▄▄▄▄         ▀▄▄▄█▀      |
|       █           █            █            █▀▄       |
|       ▀▀          ▀▀▀          ▀▀            ▀▀       |
