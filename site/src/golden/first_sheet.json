{"paper":"cream","sketch":[[0,-39],[0,-39],[0,-41],[0,-42],[1,-44],[2,-47],[3,-51],[5,-54],[7,-58],[9,-62],[13,-66],[16,-70],[20,-73],[25,-76],[30,-79],[36,-81],[41,-82],[47,-83],[53,-83],[59,-82],[65,-80],[71,-78],[77,-74],[82,-71],[87,-67],[91,-62],[94,-56],[97,-51],[99,-45],[101,-39],[101,-33],[101,-26],[99,-20],[97,-14],[94,-8],[91,-2],[87,5],[82,10],[77,16],[71,22],[65,27],[59,32],[53,38],[47,43],[41,48],[36,53],[30,58],[25,63],[20,67],[16,72],[13,76],[9,80],[7,84],[5,87],[3,90],[2,93],[1,95],[0,97],[0,98],[0,99],[0,100],[0,99],[0,98],[0,97],[-1,95],[-2,93],[-3,90],[-5,87],[-7,84],[-9,80],[-13,76],[-16,72],[-20,67],[-25,63],[-30,58],[-36,53],[-41,48],[-47,43],[-53,38],[-59,32],[-65,27],[-71,22],[-77,16],[-82,10],[-87,5],[-91,-2],[-94,-8],[-97,-14],[-99,-20],[-101,-26],[-101,-33],[-101,-39],[-99,-45],[-97,-51],[-94,-56],[-91,-62],[-87,-67],[-82,-71],[-77,-74],[-71,-78],[-65,-80],[-59,-82],[-53,-83],[-47,-83],[-41,-82],[-36,-81],[-30,-79],[-25,-76],[-20,-73],[-16,-70],[-13,-66],[-9,-62],[-7,-58],[-5,-54],[-3,-51],[-2,-47],[-1,-44],[0,-42],[0,-41],[0,-39]],"smoothing":14,"rings":[[[-54500,-87262],[-48226,-86992],[-42029,-85977],[-35970,-84321],[-30057,-82200],[-24228,-79854],[-18378,-77563],[-12403,-75625],[-6261,-74321],[0,-73860],[6261,-74321],[12403,-75625],[18378,-77563],[24228,-79854],[30057,-82200],[35970,-84321],[42029,-85977],[48226,-86992],[54500,-87262],[60758,-86755],[66908,-85487],[72867,-83505],[78562,-80858],[83926,-77593],[88890,-73747],[93382,-69359],[97338,-64481],[100701,-59178],[103421,-53519],[105447,-47575],[106723,-41427],[107207,-35167],[106897,-28895],[105841,-22705],[104130,-16662],[101860,-10805],[99118,-5154],[95970,283],[92467,5497],[88657,10492],[84588,15279],[80310,19880],[75873,24329],[71324,28663],[66703,32920],[62041,37132],[57358,41322],[52667,45502],[47973,49679],[43273,53848],[38546,57988],[33750,62047],[28812,65930],[23641,69498],[18162,72567],[12350,74940],[6255,76441],[0,76955],[-6255,76441],[-12350,74940],[-18162,72567],[-23641,69498],[-28812,65930],[-33750,62047],[-38546,57988],[-43273,53848],[-47973,49679],[-52667,45502],[-57358,41322],[-62041,37132],[-66703,32920],[-71324,28663],[-75873,24329],[-80310,19880],[-84588,15279],[-88657,10492],[-92467,5497],[-95970,283],[-99118,-5154],[-101860,-10805],[-104130,-16662],[-105841,-22705],[-106897,-28895],[-107207,-35167],[-106723,-41427],[-105447,-47575],[-103421,-53519],[-100701,-59178],[-97338,-64481],[-93382,-69359],[-88890,-73747],[-83926,-77593],[-78562,-80858],[-72867,-83505],[-66908,-85487],[-60758,-86755]]],"passes":[{"ring":0,"setup":{"side":"inside","wheel":17,"hole":120,"shift":0},"pen":{"ink":"sky","nib":"bold"},"is_hidden":false}]}
