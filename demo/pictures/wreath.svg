<svg xmlns="http://www.w3.org/2000/svg" width="1000.0" height="1000.0" viewBox="0 0 1000.0 1000.0">
<path d="M861.8,705.5C845.9,712.1 830.4,716.6 816.9,706.8C796.5,692.0 789.2,666.5 780.6,643.0C770.8,616.0 776.3,586.6 793.6,565.2M829.3,537.0C844.3,527.2 860.0,519.0 877.9,519.0C902.6,519.0 912.5,546.8 926.2,567.5C951.8,606.0 942.0,655.9 908.0,682.7" fill="none" stroke="#1f2624" stroke-width="27.4"/>
<path d="M861.8,705.5C845.9,712.1 830.4,716.6 816.9,706.8C796.5,692.0 789.2,666.5 780.6,643.0C770.8,616.0 776.3,586.6 793.6,565.2M829.3,537.0C844.3,527.2 860.0,519.0 877.9,519.0C902.6,519.0 912.5,546.8 926.2,567.5C951.8,606.0 942.0,655.9 908.0,682.7" fill="none" stroke="#2f7f6f" stroke-width="19.8"/>
<path d="M937.5,408.0C949.2,366.3 927.8,320.2 884.5,304.1C861.2,295.4 836.9,278.7 816.9,293.2C802.4,303.7 794.5,319.6 788.1,336.4M775.9,380.1C774.4,407.7 787.3,434.7 811.0,450.7C831.8,464.7 852.7,481.0 877.9,481.0C894.6,481.0 904.6,468.3 913.5,453.6" fill="none" stroke="#1f2624" stroke-width="27.4"/>
<path d="M937.5,408.0C949.2,366.3 927.8,320.2 884.5,304.1C861.2,295.4 836.9,278.7 816.9,293.2C802.4,303.7 794.5,319.6 788.1,336.4M775.9,380.1C774.4,407.7 787.3,434.7 811.0,450.7C831.8,464.7 852.7,481.0 877.9,481.0C894.6,481.0 904.6,468.3 913.5,453.6" fill="none" stroke="#d9a441" stroke-width="19.8"/>
<path d="M867.9,636.9C874.8,656.1 879.0,676.2 884.5,695.9C896.8,740.1 872.4,784.3 832.3,799.6M781.1,806.5C761.4,807.7 741.7,808.7 722.1,805.7C701.8,802.7 682.6,795.6 663.4,788.3M619.6,775.8C592.2,774.5 565.2,787.3 549.3,811.0C538.0,827.7 527.6,845.0 515.2,860.7M483.5,892.2C467.3,904.7 449.5,915.0 432.5,926.2C394.3,951.6 344.7,942.1 317.8,908.6M295.3,862.1C288.1,843.7 281.1,825.2 277.9,805.7C274.5,785.5 275.3,765.0 276.3,744.5M274.6,699.0C267.5,672.5 246.9,650.8 219.4,643.0C200.1,637.5 180.4,632.9 161.6,626.0M121.9,605.5C105.1,594.0 89.8,580.2 73.8,567.5C37.8,539.0 31.6,488.9 55.1,452.9M92.4,417.2C107.7,404.7 123.1,392.3 140.6,383.2C158.8,373.8 178.5,368.2 198.4,362.8M241.1,347.1C264.1,332.1 278.3,305.9 277.3,277.3C276.6,257.2 274.8,237.1 275.6,217.1M282.8,173.0C288.6,153.4 296.9,134.6 304.1,115.5C320.1,72.5 365.8,51.1 407.3,62.3M452.8,86.8C469.4,97.4 485.9,108.2 500.0,122.1C514.6,136.5 526.1,153.5 537.3,170.7M565.4,206.5C586.8,223.8 616.1,229.2 643.0,219.4C661.8,212.5 680.5,204.6 699.7,199.2M743.9,192.4C764.3,191.8 784.7,194.0 805.2,194.8C851.0,196.8 885.5,233.6 887.6,276.5M878.4,327.4C873.5,346.5 868.2,365.6 859.4,383.2C850.2,401.6 837.6,417.7 824.7,433.7M799.3,471.5C789.5,497.2 793.4,526.8 811.0,549.3C823.4,565.1 836.7,580.3 847.8,597.0" fill="none" stroke="#1f2624" stroke-width="27.4"/>
<path d="M867.9,636.9C874.8,656.1 879.0,676.2 884.5,695.9C896.8,740.1 872.4,784.3 832.3,799.6M781.1,806.5C761.4,807.7 741.7,808.7 722.1,805.7C701.8,802.7 682.6,795.6 663.4,788.3M619.6,775.8C592.2,774.5 565.2,787.3 549.3,811.0C538.0,827.7 527.6,845.0 515.2,860.7M483.5,892.2C467.3,904.7 449.5,915.0 432.5,926.2C394.3,951.6 344.7,942.1 317.8,908.6M295.3,862.1C288.1,843.7 281.1,825.2 277.9,805.7C274.5,785.5 275.3,765.0 276.3,744.5M274.6,699.0C267.5,672.5 246.9,650.8 219.4,643.0C200.1,637.5 180.4,632.9 161.6,626.0M121.9,605.5C105.1,594.0 89.8,580.2 73.8,567.5C37.8,539.0 31.6,488.9 55.1,452.9M92.4,417.2C107.7,404.7 123.1,392.3 140.6,383.2C158.8,373.8 178.5,368.2 198.4,362.8M241.1,347.1C264.1,332.1 278.3,305.9 277.3,277.3C276.6,257.2 274.8,237.1 275.6,217.1M282.8,173.0C288.6,153.4 296.9,134.6 304.1,115.5C320.1,72.5 365.8,51.1 407.3,62.3M452.8,86.8C469.4,97.4 485.9,108.2 500.0,122.1C514.6,136.5 526.1,153.5 537.3,170.7M565.4,206.5C586.8,223.8 616.1,229.2 643.0,219.4C661.8,212.5 680.5,204.6 699.7,199.2M743.9,192.4C764.3,191.8 784.7,194.0 805.2,194.8C851.0,196.8 885.5,233.6 887.6,276.5M878.4,327.4C873.5,346.5 868.2,365.6 859.4,383.2C850.2,401.6 837.6,417.7 824.7,433.7M799.3,471.5C789.5,497.2 793.4,526.8 811.0,549.3C823.4,565.1 836.7,580.3 847.8,597.0" fill="none" stroke="#b5483a" stroke-width="19.8"/>
<path d="M907.6,582.8C892.3,595.3 876.9,607.7 859.4,616.8C841.2,626.2 821.5,631.8 801.6,637.2M758.9,652.9C735.9,667.9 721.7,694.1 722.7,722.7C723.4,742.8 725.2,762.9 724.4,782.9M717.2,827.0C711.4,846.6 703.1,865.4 695.9,884.5C679.9,927.5 634.2,948.9 592.7,937.7M547.2,913.2C530.6,902.6 514.1,891.8 500.0,877.9C485.4,863.5 473.9,846.5 462.7,829.3M434.6,793.5C413.2,776.2 383.9,770.8 357.0,780.6C338.2,787.5 319.5,795.4 300.3,800.8M256.1,807.6C235.7,808.2 215.3,806.0 194.8,805.2C149.0,803.2 114.5,766.4 112.4,723.5M121.6,672.6C126.5,653.5 131.8,634.4 140.6,616.8C149.8,598.4 162.4,582.3 175.3,566.3M200.7,528.5C210.5,502.8 206.6,473.2 189.0,450.7C176.6,434.9 163.3,419.7 152.2,403.0M132.1,363.1C125.2,343.9 121.0,323.8 115.5,304.1C103.2,259.9 127.6,215.7 167.7,200.4M218.9,193.5C238.6,192.3 258.3,191.3 277.9,194.3C298.2,197.3 317.4,204.4 336.6,211.7M380.4,224.2C407.8,225.5 434.8,212.7 450.7,189.0C462.0,172.3 472.4,155.0 484.8,139.3M516.5,107.8C532.7,95.3 550.5,85.0 567.5,73.8C605.7,48.4 655.3,57.9 682.2,91.4M704.7,137.9C711.9,156.3 718.9,174.8 722.1,194.3C725.5,214.5 724.7,235.0 723.7,255.5M725.4,301.0C732.5,327.5 753.1,349.2 780.6,357.0C799.9,362.5 819.6,367.1 838.4,374.0M878.1,394.5C894.9,406.0 910.2,419.8 926.2,432.5C962.2,461.0 968.4,511.1 944.9,547.1" fill="none" stroke="#1f2624" stroke-width="27.4"/>
<path d="M907.6,582.8C892.3,595.3 876.9,607.7 859.4,616.8C841.2,626.2 821.5,631.8 801.6,637.2M758.9,652.9C735.9,667.9 721.7,694.1 722.7,722.7C723.4,742.8 725.2,762.9 724.4,782.9M717.2,827.0C711.4,846.6 703.1,865.4 695.9,884.5C679.9,927.5 634.2,948.9 592.7,937.7M547.2,913.2C530.6,902.6 514.1,891.8 500.0,877.9C485.4,863.5 473.9,846.5 462.7,829.3M434.6,793.5C413.2,776.2 383.9,770.8 357.0,780.6C338.2,787.5 319.5,795.4 300.3,800.8M256.1,807.6C235.7,808.2 215.3,806.0 194.8,805.2C149.0,803.2 114.5,766.4 112.4,723.5M121.6,672.6C126.5,653.5 131.8,634.4 140.6,616.8C149.8,598.4 162.4,582.3 175.3,566.3M200.7,528.5C210.5,502.8 206.6,473.2 189.0,450.7C176.6,434.9 163.3,419.7 152.2,403.0M132.1,363.1C125.2,343.9 121.0,323.8 115.5,304.1C103.2,259.9 127.6,215.7 167.7,200.4M218.9,193.5C238.6,192.3 258.3,191.3 277.9,194.3C298.2,197.3 317.4,204.4 336.6,211.7M380.4,224.2C407.8,225.5 434.8,212.7 450.7,189.0C462.0,172.3 472.4,155.0 484.8,139.3M516.5,107.8C532.7,95.3 550.5,85.0 567.5,73.8C605.7,48.4 655.3,57.9 682.2,91.4M704.7,137.9C711.9,156.3 718.9,174.8 722.1,194.3C725.5,214.5 724.7,235.0 723.7,255.5M725.4,301.0C732.5,327.5 753.1,349.2 780.6,357.0C799.9,362.5 819.6,367.1 838.4,374.0M878.1,394.5C894.9,406.0 910.2,419.8 926.2,432.5C962.2,461.0 968.4,511.1 944.9,547.1" fill="none" stroke="#3f6fae" stroke-width="19.8"/>
<path d="M671.9,878.9C655.2,875.0 640.0,869.4 634.8,853.5C627.0,829.6 636.1,804.7 643.0,780.6C650.8,753.0 672.6,732.4 699.2,725.3M744.7,723.4C762.6,724.4 780.1,727.0 794.6,737.5C814.6,752.0 806.2,780.3 805.2,805.2C803.2,851.3 765.9,885.9 722.7,887.7" fill="none" stroke="#1f2624" stroke-width="27.4"/>
<path d="M671.9,878.9C655.2,875.0 640.0,869.4 634.8,853.5C627.0,829.6 636.1,804.7 643.0,780.6C650.8,753.0 672.6,732.4 699.2,725.3M744.7,723.4C762.6,724.4 780.1,727.0 794.6,737.5C814.6,752.0 806.2,780.3 805.2,805.2C803.2,851.3 765.9,885.9 722.7,887.7" fill="none" stroke="#8a5a9e" stroke-width="19.8"/>
<path d="M416.3,907.6C405.1,894.6 396.1,881.2 401.3,865.3C409.0,841.3 431.0,826.5 450.7,811.0C473.3,793.4 503.0,789.5 528.7,799.4M566.6,824.6C580.6,835.9 593.2,848.3 598.7,865.3C606.4,888.8 583.0,906.8 567.5,926.2C538.8,962.4 488.3,968.5 452.3,944.5" fill="none" stroke="#1f2624" stroke-width="27.4"/>
<path d="M416.3,907.6C405.1,894.6 396.1,881.2 401.3,865.3C409.0,841.3 431.0,826.5 450.7,811.0C473.3,793.4 503.0,789.5 528.7,799.4M566.6,824.6C580.6,835.9 593.2,848.3 598.7,865.3C606.4,888.8 583.0,906.8 567.5,926.2C538.8,962.4 488.3,968.5 452.3,944.5" fill="none" stroke="#7f9c3f" stroke-width="19.8"/>
<path d="M192.7,780.6C191.3,763.4 191.9,747.3 205.4,737.5C225.8,722.7 252.3,723.6 277.3,722.7C306.0,721.7 332.3,736.0 347.3,759.1M363.1,801.7C367.8,819.1 370.7,836.6 365.2,853.5C357.6,877.0 328.0,877.9 304.1,884.5C259.6,896.9 215.2,872.2 200.1,831.6" fill="none" stroke="#1f2624" stroke-width="27.4"/>
<path d="M192.7,780.6C191.3,763.4 191.9,747.3 205.4,737.5C225.8,722.7 252.3,723.6 277.3,722.7C306.0,721.7 332.3,736.0 347.3,759.1M363.1,801.7C367.8,819.1 370.7,836.6 365.2,853.5C357.6,877.0 328.0,877.9 304.1,884.5C259.6,896.9 215.2,872.2 200.1,831.6" fill="none" stroke="#2f7f6f" stroke-width="19.8"/>
<path d="M86.5,546.4C95.4,531.7 105.4,519.0 122.1,519.0C147.3,519.0 168.2,535.3 189.0,549.3C212.7,565.3 225.6,592.3 224.1,619.9M211.9,663.6C205.5,680.4 197.6,696.3 183.1,706.8C163.1,721.3 138.8,704.6 115.5,695.9C72.2,679.8 50.8,633.7 62.5,592.0" fill="none" stroke="#1f2624" stroke-width="27.4"/>
<path d="M86.5,546.4C95.4,531.7 105.4,519.0 122.1,519.0C147.3,519.0 168.2,535.3 189.0,549.3C212.7,565.3 225.6,592.3 224.1,619.9M211.9,663.6C205.5,680.4 197.6,696.3 183.1,706.8C163.1,721.3 138.8,704.6 115.5,695.9C72.2,679.8 50.8,633.7 62.5,592.0" fill="none" stroke="#d9a441" stroke-width="19.8"/>
<path d="M138.2,294.5C154.1,287.9 169.6,283.4 183.1,293.2C203.5,308.0 210.8,333.5 219.4,357.0C229.2,384.0 223.7,413.4 206.4,434.8M170.7,463.0C155.7,472.8 140.0,481.0 122.1,481.0C97.4,481.0 87.5,453.2 73.8,432.5C48.2,394.0 58.0,344.1 92.0,317.3" fill="none" stroke="#1f2624" stroke-width="27.4"/>
<path d="M138.2,294.5C154.1,287.9 169.6,283.4 183.1,293.2C203.5,308.0 210.8,333.5 219.4,357.0C229.2,384.0 223.7,413.4 206.4,434.8M170.7,463.0C155.7,472.8 140.0,481.0 122.1,481.0C97.4,481.0 87.5,453.2 73.8,432.5C48.2,394.0 58.0,344.1 92.0,317.3" fill="none" stroke="#b5483a" stroke-width="19.8"/>
<path d="M328.1,121.1C344.8,125.0 360.0,130.6 365.2,146.5C373.0,170.4 363.9,195.3 357.0,219.4C349.2,247.0 327.4,267.6 300.8,274.7M255.3,276.6C237.4,275.6 219.9,273.0 205.4,262.5C185.4,248.0 193.8,219.7 194.8,194.8C196.8,148.7 234.1,114.1 277.3,112.3" fill="none" stroke="#1f2624" stroke-width="27.4"/>
<path d="M328.1,121.1C344.8,125.0 360.0,130.6 365.2,146.5C373.0,170.4 363.9,195.3 357.0,219.4C349.2,247.0 327.4,267.6 300.8,274.7M255.3,276.6C237.4,275.6 219.9,273.0 205.4,262.5C185.4,248.0 193.8,219.7 194.8,194.8C196.8,148.7 234.1,114.1 277.3,112.3" fill="none" stroke="#3f6fae" stroke-width="19.8"/>
<path d="M583.7,92.4C594.9,105.4 603.9,118.8 598.7,134.7C591.0,158.7 569.0,173.5 549.3,189.0C526.7,206.6 497.0,210.5 471.3,200.6M433.4,175.4C419.4,164.1 406.8,151.7 401.3,134.7C393.6,111.2 417.0,93.2 432.5,73.8C461.2,37.6 511.7,31.5 547.7,55.5" fill="none" stroke="#1f2624" stroke-width="27.4"/>
<path d="M583.7,92.4C594.9,105.4 603.9,118.8 598.7,134.7C591.0,158.7 569.0,173.5 549.3,189.0C526.7,206.6 497.0,210.5 471.3,200.6M433.4,175.4C419.4,164.1 406.8,151.7 401.3,134.7C393.6,111.2 417.0,93.2 432.5,73.8C461.2,37.6 511.7,31.5 547.7,55.5" fill="none" stroke="#8a5a9e" stroke-width="19.8"/>
<path d="M807.3,219.4C808.7,236.6 808.1,252.7 794.6,262.5C774.2,277.3 747.7,276.4 722.7,277.3C694.0,278.3 667.7,264.0 652.7,240.9M636.9,198.3C632.2,180.9 629.3,163.4 634.8,146.5C642.4,123.0 672.0,122.1 695.9,115.5C740.4,103.1 784.8,127.8 799.9,168.4" fill="none" stroke="#1f2624" stroke-width="27.4"/>
<path d="M807.3,219.4C808.7,236.6 808.1,252.7 794.6,262.5C774.2,277.3 747.7,276.4 722.7,277.3C694.0,278.3 667.7,264.0 652.7,240.9M636.9,198.3C632.2,180.9 629.3,163.4 634.8,146.5C642.4,123.0 672.0,122.1 695.9,115.5C740.4,103.1 784.8,127.8 799.9,168.4" fill="none" stroke="#7f9c3f" stroke-width="19.8"/>
</svg>
